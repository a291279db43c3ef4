import ./saying { client, former_names, opponent, owners, subsidiaries }

fn after(given: [Answer]) -> Interview {
  var interview = Interview([client("Acme")], Fraction(1, 4))
  for answer in given { interview = interview.with_answer(answer) }
  interview
}

fn Interview.asks_about(self, name: Str) -> List<Topic> {
  @questions().filter(question => question.about == name).map(question => question.topic)
}

test "an interview needs a client" {
  expect Interview([opponent("Rival")], Fraction(1, 4)) fails :no_client
}

test "a chain is followed while its stake is at least the threshold" {
  interview = after([
    owners("Acme", [("Parent", "3/4")]),
    owners("Parent", [("Exactly", "1/3"), ("Almost", "33.333333333%")]),
  ])

  expect interview.asks_about("Exactly") == [:former_names, :owners, :subsidiaries]
  expect interview.asks_about("Almost").is_empty()
  expect interview.with_answer(former_names("Almost", [])) fails :not_asked
  expect interview.with_answer(former_names("Stranger", [])) fails :not_asked
}

test "small stakes that add up are followed" {
  one_chain = after([owners("Acme", [("A", "50%"), ("B", "50%")]), owners("A", [("Fund", "30%")])])
  expect one_chain.asks_about("Fund").is_empty()
  expect one_chain.with_answer(owners("B", [("FUND", "20%")])).asks_about("Fund").size == 3
}

test "a subsidiary isn't asked about its owners" {
  interview = after([subsidiaries("Acme", [("Child", "50%")])])
  expect interview.asks_about("Child") == [:former_names, :subsidiaries]
}

test "a corrected answer takes its questions with it" {
  interview = after([owners("Acme", [("Prent", "1")]), owners("Acme", [("Parent", "1")])])
  expect interview.asks_about("Prent").is_empty() and interview.asks_about("Parent").size == 3
}

test "a party that's added later is asked about, and the answers stay" {
  interview = after([owners("Acme", [])]).with_parties([client("Acme"), opponent("Rival")])
  expect interview.asks_about("Acme").size == 2 and interview.asks_about("Rival").size == 3
}

const companies: [Str; 5] = ["Acme", "B", "C", "D", "E"]

type Company = Int where 0 <= it < 5
type Quarters = Int where 1 <= it <= 4

// `world[owner][company]` is how many quarters of the company that owner holds.
fn true_answer(world: [[Int; 5]; 5], question: Question) -> Answer {
  subject = companies.find(question.about) else panic("it asked about a stranger")
  if question.topic is :former_names { return former_names(question.about, []) }

  var held = List<(Str, Str)>()
  for other, name in companies {
    quarters = if question.topic is :owners { world[other][subject] } else { world[subject][other] }
    if quarters > 0 {
      held.push((name, ["25%", "50%", "75%", "100%"][quarters - 1]))
    }
  }

  if question.topic is :owners {
    owners(question.about, held)
  } else {
    subsidiaries(question.about, held)
  }
}

// Answers the question that `pick` chooses until there are none, and returns what was asked.
fn asked_in(world: [[Int; 5]; 5], pick: fn([Question]) -> Question?) -> Set<(Text, Topic)> {
  var interview = after([]), asked = Set<(Text, Topic)>()
  while pick(interview.questions()) is some(question) {
    expect asked.add((question.about, question.topic))
    interview = interview.with_answer(true_answer(world, question))
  }

  asked
}

test "whoever owns whom, the interview ends, and the order of answers makes no difference" (
  rows: [(Company, Company, Quarters)],
) {
  var world = [[0; 5]; 5]
  for (owner, company, quarters) in rows {
    if world.sum(held => held[company]) + quarters <= 4 { world[owner][company] += quarters }
  }

  asked = asked_in(world, open => open.first())
  expect asked == asked_in(world, open => open.last())

  // Any direct holding here is significant.
  for other, name in companies {
    if world[other][0] > 0 { expect asked.has((name, :owners)) }
    if world[0][other] > 0 { expect asked.has((name, :subsidiaries)) }
  }
}
