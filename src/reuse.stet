// Starting an interview from the answers in an earlier one.
import ./answers { NamedParty }
import ./fraction { Fraction }
import ./interview { Answers, Interview }

// The earlier answers that a new interview comes to ask for, in an order that it could ask for
// them. This stops as soon as they're refused, so an interview that starts from them gets that
// refusal.
pub fn answers_for(parties: [NamedParty], threshold: Fraction, earlier: Answers) -> Answers {
  var taken: Answers = Map()
  loop {
    so_far = Interview(parties, threshold, copy taken) catch _ { return taken }
    for question in so_far.questions() {
      key = (question.identity, question.topic)
      if earlier.get(key) is some(answer) { taken[key] = answer }
    }

    if taken.size == so_far.answers.size { return taken }
  }
}
