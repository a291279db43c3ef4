import random
import ./answers { Answer, Side, Topic }
import ./saying { client, former_names, opponent, owners, subsidiaries }
import ./names

fn on_file(given: [Answer]) -> Answers {
  Map.of(given, answer => ((names.identity(answer.about()), answer.topic()), answer))
}

fn reopened(parties: [NamedParty], given: [Answer]) -> Interview {
  Interview(parties, Fraction(1, 4), answers_for(parties, Fraction(1, 4), on_file(given)))
}

test "small stakes that add up bring their holder's answers along" {
  given = [
    owners("Acme", [("A", "50%"), ("B", "50%")]),
    owners("A", [("Fund", "30%")]),
    owners("B", [("FUND", "20%")]),
    former_names("Fund", ["Trust"]),
  ]

  expect reopened([client("Acme")], given).answers.values() == given
}

test "an answer isn't reused if only that answer would make its subject significant" {
  given = [owners("Acme", [("Fund", "20%"), ("B", "10%")]), subsidiaries("Fund", [("B", "1")])]
  expect reopened([client("Acme")], given).answers.values() == given[..1]
}

test "answers that were never on one map may be refused together" {
  given = [subsidiaries("Acme", [("Child", "60%")]), subsidiaries("Rival", [("Child", "60%")])]
  expect reopened([client("Acme"), opponent("Hooli")], given).answers.size == 1
  expect reopened([client("Acme"), opponent("Rival")], given) fails :over_owned("Child")
}

const companies: [Str; 8] = ["A", "B", "C", "D", "E", "F", "G", "H"]
const shares: [Str; 6] = ["1/12", "1/6", "1/4", "1/3", "1/2", "3/4"]

// Most questions have an answer. These agree about each share, and now and then pass the whole.
fn some_answers(edit rng: random.Rng) -> List<Answer> {
  held = List.filled_by(companies.size, _ => List.filled_by(companies.size, _ => rng.below(6)))
  var given = List<Answer>()
  for subject, about in companies {
    var above = List<(Str, Str)>(), below = List<(Str, Str)>()
    for other, name in companies {
      if rng.below(6) == 0 { above.push((name, shares[held[other][subject]])) }
      if rng.below(9) == 0 { below.push((name, shares[held[subject][other]])) }
    }

    for answer in [former_names(about, ["Old"]), owners(about, above), subsidiaries(about, below)] {
      if rng.below(8) > 0 { given.push(answer) }
    }
  }

  given
}

// The model of reuse: a lawyer gives the earlier answer to each open question that has one.
fn by_hand(parties: [NamedParty], threshold: Fraction, earlier: Answers) -> Interview {
  var interview = Interview(parties, threshold)
  loop {
    known = interview.questions().filter_map(asked => earlier.get((asked.identity, asked.topic)))
    interview = interview.with_answer(known.last() else return interview)
  }
}

fn expect_reuse_like_a_lawyer(seed: u64) {
  var rng = random.new(seed)
  earlier = on_file(some_answers(edit rng))
  threshold = Fraction(1, u64([2, 4, 4, 6, 12, 24][rng.below(6)]))
  parties = List.filled_by(1 + rng.below(3), i => {
    NamedParty { name: companies[i], side: if i == 0 { :client } else { Side.all[rng.below(2)] } }
  })

  taken = answers_for(parties, threshold, earlier)
  expected = by_hand(parties, threshold, earlier) catch _ {
    expect Interview(parties, threshold, taken) fails :over_owned(_)
    return
  }

  expect taken == expected.answers

  // She could have given them in this very order, and would then have this very interview.
  var replayed = Interview(parties, threshold)
  for _, answer in taken { replayed = replayed.with_answer(answer) }
  expect replayed == Interview(parties, threshold, taken)
}

test "reuse takes just the answers that a lawyer would copy one at a time" (seed: u64) {
  expect_reuse_like_a_lawyer(seed)
}
