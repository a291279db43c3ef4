import random
import ./answers { Side }
import ./compliance { NewDecision }
import ./docket { Intake }
import ./intakes
import ./paths { Paths }
import ./plain_interview { Ratio, Told, Web, company_count, strongest_chain, whole }
import ./saying { client, former_names, opponent, owners, subsidiaries }
import ./staffing { ann, staffed }
import ./state { State }

fn after(given: [Answer]) -> Interview {
  var interview = Interview([client("Acme")], Fraction(1, 4))
  for answer in given { interview = interview.with_answer(answer) }
  interview
}

fn Interview.asks_about(self, name: Str) -> List<Topic> {
  @questions().filter(question => question.about == name).map(question => question.topic)
}

test "an interview needs a client" {
  expect Interview([opponent("Rival")], Fraction(1, 4)) fails :no_client
}

test "a chain is followed while its stake is at least the threshold" {
  interview = after([
    owners("Acme", [("Parent", "3/4")]),
    owners("Parent", [("Exactly", "1/3"), ("Almost", "33.333333333%")]),
  ])

  expect interview.asks_about("Exactly") == [:former_names, :owners, :subsidiaries]
  expect interview.asks_about("Almost").is_empty()
  expect interview.with_answer(former_names("Almost", [])) fails :not_asked
  expect interview.with_answer(former_names("Stranger", [])) fails :not_asked
}

test "small stakes that add up are followed" {
  one_chain = after([owners("Acme", [("A", "50%"), ("B", "50%")]), owners("A", [("Fund", "30%")])])
  expect one_chain.asks_about("Fund").is_empty()
  expect one_chain.with_answer(owners("B", [("FUND", "20%")])).asks_about("Fund").size == 3
}

test "a subsidiary isn't asked about its owners" {
  interview = after([subsidiaries("Acme", [("Child", "50%")])])
  expect interview.asks_about("Child") == [:former_names, :subsidiaries]
}

test "a corrected answer takes its questions with it" {
  interview = after([owners("Acme", [("Prent", "1")]), owners("Acme", [("Parent", "1")])])
  expect interview.asks_about("Prent").is_empty() and interview.asks_about("Parent").size == 3
}

test "a party that's added later is asked about, and the answers stay" {
  interview = after([owners("Acme", [])]).with_parties([client("Acme"), opponent("Rival")])
  expect interview.asks_about("Acme").size == 2 and interview.asks_about("Rival").size == 3
}

// Returns the outcome, or else the error's code.
fn try_to_clear(edit state: State) -> Text {
  cleared = NewDecision { outcome: :cleared }
  compliance.decide_undisturbed(edit state, "olga", "i", Moment.epoch(), cleared) catch refusal {
    return refusal.code
  }

  "cleared"
}

// Earlier releases saved such maps. This test is here because only this module can build one.
test "an intake whose saved map lacks a spelling doesn't clear, and is redrawn by any answer" {
  said = [former_names("Acme", []), owners("Acme", [("JP Morgan", "1%")]), subsidiaries("Acme", [])]
  respelled = each(subsidiaries("Acme", [("J.P. Morgan", "1%")]), subsidiaries("A.C.M.E.", []))
  interview = Interview { ..after(said).with_answer(respelled), map: after(said).map }

  var state = staffed()
  intake = Intake {
    title: "Old",
    team: "tax",
    opened_by: "ann",
    opened_at: Moment.epoch(),
    interview,
  }

  state.docket.add(ann(), "i", intake)
  expect try_to_clear(edit state) == "outdated_map"

  expect intakes.reply_to_revise(edit state, "ann", "i", :answer(said[0])).status == 200
  expect try_to_clear(edit state) == "cleared"
}

const companies: [Str; 5] = ["Acme", "B", "C", "D", "E"]

type Company = Int where 0 <= it < 5
type Quarters = Int where 1 <= it <= 4

// `world[owner][company]` is how many quarters of the company that owner holds.
fn true_answer(world: [[Int; 5]; 5], question: Question) -> Answer {
  subject = companies.find(question.about) else panic("it asked about a stranger")
  if question.topic is :former_names { return former_names(question.about, []) }

  var held = List<(Str, Str)>()
  for other, name in companies {
    quarters = if question.topic is :owners { world[other][subject] } else { world[subject][other] }
    if quarters > 0 {
      held.push((name, ["25%", "50%", "75%", "100%"][quarters - 1]))
    }
  }

  if question.topic is :owners {
    owners(question.about, held)
  } else {
    subsidiaries(question.about, held)
  }
}

// Answers the question that `pick` chooses until there are none, and returns what was asked.
fn asked_in(world: [[Int; 5]; 5], pick: fn([Question]) -> Question?) -> Set<(Text, Topic)> {
  var interview = after([]), asked = Set<(Text, Topic)>()
  while pick(interview.questions()) is some(question) {
    expect asked.add((question.about, question.topic))
    interview = interview.with_answer(true_answer(world, question))
  }

  asked
}

test "whoever owns whom, the interview ends, and the order of answers makes no difference" (
  rows: [(Company, Company, Quarters)],
) {
  var world = [[0; 5]; 5]
  for (owner, company, quarters) in rows {
    if world.sum(held => held[company]) + quarters <= 4 { world[owner][company] += quarters }
  }

  asked = asked_in(world, open => open.first())
  expect asked == asked_in(world, open => open.last())

  // Any direct holding here is significant.
  for other, name in companies {
    if world[other][0] > 0 { expect asked.has((name, :owners)) }
    if world[0][other] > 0 { expect asked.has((name, :subsidiaries)) }
  }
}

fn name_of(company: Int) -> Text { "Firm {company}" }
fn number_of(name: Str) -> Int { name.last_bytes(1).to_int() else panic("it's a stranger") }
fn old_names(listed: [(Int, Int)]) -> List<Text> { listed.map(((a, b)) => "Old {a}-{b}") }

fn named(parties: [(Int, Side)]) -> List<NamedParty> {
  parties.map(((company, side)) => NamedParty { name: name_of(company), side })
}

// A company is written differently in different places, and is still one entity.
fn spoken(about: Int, topic: Topic, listed: [(Int, Int)]) -> Answer {
  held = listed.map(((company, share)) => ("FIRM, {company}", "{share}/{whole}"))
  stakes = held.map(stake => (stake.0[..], stake.1[..]))
  match topic {
    :former_names => former_names("firm {about}", old_names(listed).map(name => name[..]))
    :owners => owners("firm {about}", stakes)
    :subsidiaries => subsidiaries("firm {about}", stakes)
  }
}

fn expect_map(map: PartyMap, web: Web) {
  numbers = map.entities.map(entity => number_of(entity.name))
  expect numbers.sorted() == plain_interview.companies().filter(company => web.is_tied(company))
  expect numbers.first_items(web.told.parties.size) == web.told.parties.map(party => party.0)

  kept = web.told.holdings().filter(held => web.is_tied(held.owner) and web.is_tied(held.company))
  expect map.holdings
      .map(held => (numbers[held.owner], numbers[held.company], "{held.share}"))
      .sorted()
    == kept
      .map(held => (held.owner, held.company, Ratio { top: held.share, bottom: whole }.written()))
      .sorted()

  for position, entity in map.entities {
    company = numbers[position]
    expect entity.former_names.map(name => "{name}")
      == old_names(web.told.answers.get((company, :former_names)) else [])
    expect "{entity.stake_in_a_party}" == web.stake_in_a_party(company).written()
    for side in Side.all {
      expect entity.ties.count(tie => tie.side == side) == web.tie(company, side).top.sign()
    }

    for tie in entity.ties {
      (party, holder) = (numbers[tie.party], numbers[tie.through])
      expect web.told.parties.has((party, tie.side))
      expect "{tie.stake}" == web.tie(company, tie.side).written()
      expect "{tie.stake}" == web.stakes[holder][party].times(web.stakes[holder][company]).written()

      strongest = strongest_chain(kept, holder, party).times(strongest_chain(kept, holder, company))
      expect "{strength_of_path(map, position, tie)}" == strongest.written()
    }
  }
}

// Walks the path that an officer is shown, up from the party and then down to the entity.
fn strength_of_path(map: PartyMap, entity: Size, tie: party_map.Tie) -> Fraction {
  var at = tie.party, has_turned = false, strength = Fraction.one()
  for step in Paths(map).connecting(entity, tie) {
    if at == tie.through { has_turned = true }
    expect at == if has_turned { step.owner } else { step.company }
    at = if has_turned { step.company } else { step.owner }
    strength = strength.times(step.share)
  }

  expect at == entity
  strength
}

// Most steps answer an open question. The rest correct an answer, answer what wasn't asked or
// change the parties, and any of them may be refused.
fn expect_interview_like_the_model(seed: u64) {
  var rng = random.new(seed), web = Web(Told { parties: [(0, :client), (1, :opponent)] })
  threshold = Ratio { top: 1, bottom: [1, 2, 4, 4, 6, 12][rng.below(6)] }
  var interview = Interview(named(web.told.parties), Fraction(1, u64(threshold.bottom)))
  for _ in 0..40 {
    var told = copy web.told, was_asked = true
    next: Interview? = if rng.below(8) == 0 {
      told.parties =
        List.filled_by(1 + rng.below(3), _ => (rng.below(company_count), Side.all[rng.below(2)]))
      interview.with_parties(named(told.parties)) catch _ { none }
    } else {
      open = web.open_questions(threshold)
      stray = (rng.below(company_count), Topic.all[rng.below(3)])
      (about, topic) = if rng.below(3) == 0 { stray } else { rng.choice(open) else stray }
      was_asked = open.has((about, topic)) or told.answers.has((about, topic))
      listed = List.filled_by(
        rng.below(4),
        _ => (rng.below(company_count), [1, 2, 3, 4, 6, 6, 9, 12][rng.below(8)]),
      )
      told.answers[(about, topic)] = listed
      interview.with_answer(spoken(about, topic, listed)) catch _ { none }
    }

    expect (next is not none) == (was_asked and told.can_be_true())
    interview = next else continue
    web = Web(told)
    expect_map(interview.map, web)

    asked = interview.questions().map(question => (number_of(question.about), question.topic))
    due = web.open_questions(threshold)
    expect asked.size == due.size and Set.of(asked) == Set.of(due)
    expect interview.is_complete() == due.is_empty()
  }
}

test "the map, its paths and the questions are the model's, whatever is said" (seed: u64) {
  expect_interview_like_the_model(seed)
}

test "a cut-off circle whose shares pass the whole doesn't disturb the map" {
  expect_interview_like_the_model(40)
}
