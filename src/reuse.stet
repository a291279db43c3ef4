// Starting an interview from the answers in an earlier one.
import ./answers { NamedParty }
import ./fraction { Fraction }
import ./interview { Answers, Interview }

// The earlier answers that a new interview comes to ask for, in an order that it could ask for
// them. This stops as soon as they're refused, so an interview that starts from them gets that
// refusal.
pub fn answers_for(parties: [NamedParty], threshold: Fraction, earlier: Answers) -> Answers {
  claim terminates

  // Each is the earlier answer to that very question.
  claim every key, answer in result { earlier.get(key) == some(answer) }

  // No question that has an earlier answer is left open.
  claim if Interview(parties, threshold, result) returns opened {
    every question in opened.questions() { not earlier.has((question.identity, question.topic)) }
  }

  var taken: Answers = Map()
  loop {
    // An answered question is never open, so each round takes at least one more answer.
    decreases earlier.keys().count(key => not taken.has(key))

    so_far = Interview(parties, threshold, copy taken) catch _ { return taken }
    open = so_far.questions().map(question => (question.identity, question.topic))
    known = open.filter(key => earlier.has(key))
    if known.is_empty() { return taken }
    for done, key in known {
      invariant every added in known[..done] { taken.has(added) }
      invariant every kept, _ in so_far.answers { taken.has(kept) }

      taken[key] = earlier.get(key) else panic("it has an earlier answer")
    }
  }
}
