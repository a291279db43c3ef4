// Scenes about how long a verdict counts.
import json
import tasks
import server/scenarios { TestClient, kill, start }
import ../answers { Answer, NamedParty }
import ../reviews { Verdict }
import ../saying { client, former_names, opponent, owners }
import ./firm { answer, decide, finish_interview, first_match, review, with_staff }

// A finished intake, with an officer and its lawyer. The firm's one matter is for Globex.
data Case { olga: TestClient, ann: TestClient, matter: Text, intake: Text }

fn acme_against(opponents: [Str], scene: fn(Case)) {
  firm.with_staff((olga, ann) => {
    matter = firm.record_matter(olga, "ip", "Globex")
    case = Case { olga, ann, matter, intake: firm.open_intake(ann, "Acme", "Someone") }
    case.set_parties([client("Acme")] + opponents.map(name => opponent(name)))
    scene(case)
  })
}

fn Case.set_parties(self, parties: List<NamedParty>) {
  firm.set_parties(@ann, @intake, parties)
  finish_interview(@ann, @intake)
}

fn Case.set_owners(self, about: Str, held: [(Str, Str)]) {
  expect answer(@ann, @intake, owners(about, held)).status() == 200
  finish_interview(@ann, @intake)
}

// Reviews the first unreviewed match, and returns its id.
fn Case.mark(self, verdict: Str) -> Text {
  id = first_match(@olga, @intake)
  expect review(@olga, @intake, id, verdict).status() == 204
  id
}

// Returns "saved", or else the error's code.
fn Case.send(
  self,
  ids: List<Text>,
  verdict: Str,
  withdraws: Bool = false,
  note: Str = "Checked.",
) -> Text {
  body = json.object().put("matches", ids).put("verdict", verdict).put("note", note)
  reply = @olga.post("{@intake}/reviews", body.put("withdraws", withdraws).finish())
  if reply.status() == 204 { return "saved" }
  expect reply.status() == 409
  reply.text_at("error")
}

fn Case.matches(self) -> scenarios.Reply { @olga.get("{@intake}/matches") }
fn Case.reviews(self, query: Str = "") -> scenarios.Reply { @olga.get("{@intake}/reviews{query}") }
fn Case.clear(self) -> Text { decide(@olga, @intake, "cleared") }

test "a review lasts only as long as what the officer saw" with scenarios {
  with_staff((olga, ann) => {
    matter = firm.record_matter(olga, "ip", "Fund")
    intake = firm.open_intake(ann, "Acme", "Rival")
    _ = answer(ann, intake, owners("Acme", [("Fund", "50%")]))
    seen = first_match(olga, intake)
    expect review(ann, intake, seen, "no_conflict").status() == 403
    expect review(olga, intake, seen, "no_conflict").status() == 204

    _ = answer(ann, intake, former_names("Rival", ["Unrelated"]))
    expect olga.get("{intake}/matches").text_at("items.0.review.verdict") == "no_conflict"
    expect olga.get("{intake}/matches?unreviewed=true").int_at("items.size") == 0

    // The fund turns out to own the opponent too.
    _ = answer(ann, intake, owners("Rival", [("Fund", "1")]))
    expect review(olga, intake, seen, "no_conflict").status() == 409
    expect review(olga, intake, first_match(olga, intake), "waived").status() == 204

    _ = olga.put(matter, firm.matter_for("tax", "Fund").put("revision", 1).finish())
    expect olga.get("{intake}/matches").int_at("unreviewed") == 1
    expect olga.get("{intake}/reviews").int_at("items.size") == 2
    expect ann.get("{intake}/reviews").status() == 403
  })
}

test "a review lapses if only the entity's names, its stake or its path change" with scenarios {
  // The fund's strongest chain to Acme is through Left, and a weaker one is through Right.
  corrections: List<Answer> = each(
    [former_names("Fund", ["Trust"])],
    [owners("Right", [("Fund", "2/10")])],
    [owners("Left", [("Fund", "1/10")]), owners("Right", [("Fund", "9/10")])],
  )

  with_staff((olga, ann) => {
    _ = firm.record_matter(olga, "ip", "Fund")
    intake = firm.open_intake(ann, "Acme", "Rival")
    _ = answer(ann, intake, owners("Acme", [("Left", "1/2"), ("Right", "1/2")]))
    _ = answer(ann, intake, owners("Left", [("Fund", "9/10")]))
    _ = answer(ann, intake, owners("Right", [("Fund", "1/10")]))
    firm.finish_interview(ann, intake)
    _ = review(olga, intake, first_match(olga, intake), "no_conflict")
    expect olga.get("{intake}/matches").int_at("unreviewed") == 0

    for correction in corrections { expect answer(ann, intake, correction).status() == 200 }
    expect decide(olga, intake, "cleared") == "unreviewed"
  })
}

test "a waiver lapses when the parties change, but not when their order does" with scenarios {
  others: List<NamedParty> = each(
    [client("Initech"), opponent("Globex"), opponent("Hooli")],
    [client("Acme"), opponent("Globex"), opponent("Hooli"), opponent("Rival")],
    [client("Acme"), opponent("Globex")],
    [client("Acme"), opponent("Globex"), client("Hooli")],
  )

  acme_against(["Globex", "Hooli"], case => {
    listed = case.mark("waived")
    case.set_parties([opponent("Hooli"), opponent("Globex"), client("Acme")])
    expect case.matches().text_at("items.0.review.verdict") == "waived"

    case.set_parties(others)
    expect case.clear() == "unreviewed"
    expect case.matches().int_at("unreviewed") == 1
    expect review(case.olga, case.intake, listed, "waived").text_at("error") == "changed"

    _ = case.mark("waived")
    expect case.clear() == "cleared"
    expect case.matches().text_at("items.0.review.verdict") == "waived"
  })
}

test "a waiver outlasts a new owner of the client" with scenarios {
  acme_against(["Globex"], case => {
    _ = case.mark("waived")
    case.set_owners("Acme", [("Umbrella", "100%")])
    expect case.matches().text_at("items.0.review.verdict") == "waived"
    expect case.clear() == "cleared"
  })
}

test "an owner's verdict still counts if it owns as much of a second opponent" with scenarios {
  acme_against(["Rival", "Hooli"], case => {
    case.set_owners("Rival", [("Globex", "60%")])
    _ = case.mark("waived")
    case.set_owners("Hooli", [("Globex", "60%")])
    expect case.clear() == "cleared"
  })
}

type Seat = absent | client | opponent

// Acme and Globex are always there. The others take these seats.
fn seated(seats: [Seat; 2]) -> List<NamedParty> {
  var parties: List<NamedParty> = [client("Acme"), opponent("Globex")]
  for i, name in ["Hooli", "Initech"] {
    if seats[i] is :client { parties.push(client(name)) }
    if seats[i] is :opponent { parties.push(opponent(name)) }
  }

  parties
}

test "a verdict counts for just the parties that it was listed under" (
  listed: [Seat; 2],
  later: [Seat; 2],
  is_waiver: Bool,
  is_sent_late: Bool,
  is_retyped: Bool,
) with scenarios {
  acme_against(["Globex"], case => {
    case.set_parties(seated(listed))
    id = first_match(case.olga, case.intake)
    verdict = if is_waiver { "waived" } else { "no_conflict" }
    if not is_sent_late { _ = case.mark(verdict) }

    retyped =
      seated(later).map(party => NamedParty { ..party, name: party.name.replace("Acme", "ACME") })
    case.set_parties(if is_retyped { retyped.reversed() } else { seated(later) })
    if is_sent_late {
      expect review(case.olga, case.intake, id, verdict).status()
        == if later == listed { 204 } else { 409 }
    }

    expect case.clear() == if later == listed { "cleared" } else { "unreviewed" }
  })
}

type Company = Int where 0 <= it < 6
const companies: [Str; 6] = ["Acme", "Rival", "Hooli", "Left", "Right", "Globex"]

// But for the gaps, each of the last four companies owns a quarter of every company. So many ties
// and paths are equally strong.
test "the parties' order changes no match" (gaps: [(Company, Company)]) with scenarios {
  acme_against(["Rival", "Hooli"], case => {
    for company, name in companies {
      var held = List<(Str, Str)>()
      for owner in 2..6 {
        if not gaps.has((owner, company)) { held.push((companies[owner], "1/4")) }
      }

      // This is refused if the company isn't asked about.
      _ = answer(case.ann, case.intake, owners(name, held))
    }

    before = case.matches().body
    case.set_parties([opponent("Hooli"), opponent("Rival"), client("Acme")])
    expect case.matches().body == before
    case.set_parties([opponent("Hooli"), client("Acme"), opponent("Rival")])
    case.set_owners("Acme", [("Left", "1/4")])
    corrected = case.matches().body
    case.set_parties([client("Acme"), opponent("Rival"), opponent("Hooli")])
    expect case.matches().body == corrected
  })
}

test "a joint venture's waiver outlasts another order, but not a change after it" with scenarios {
  acme_against(["Rival"], case => {
    for parent in ["Acme", "Rival"] {
      _ = answer(case.ann, case.intake, saying.subsidiaries(parent, [("Globex", "1/2")]))
    }

    _ = case.mark("waived")
    case.set_parties([opponent("Rival"), client("Acme")])
    expect case.matches().int_at("unreviewed") == 0
    expect case.ann.get(case.intake).text_at("entities.2.ties.0.party") == "Rival"

    _ = answer(case.ann, case.intake, saying.subsidiaries("Acme", [("Globex", "1/3")]))
    expect case.clear() == "unreviewed"
  })
}

test "a conflict stands after its match has gone, until it's withdrawn" with scenarios {
  comes_back = each(false, true)
  acme_against(["Rival"], case => {
    case.set_owners("Rival", [("Globex", "60%")])
    id = case.mark("conflict")
    case.set_owners("Rival", [])
    expect case.clear() == "conflict"
    expect case.matches().int_at("total") == 0 and case.matches().int_at("standing_conflicts") == 1
    kill()
    start([])
    expect case.clear() == "conflict"

    expect case.send([id], "no_conflict") == "changed"
    expect case.send([id], "conflict", withdraws: true) == "changed"
    expect case.send([id, "unknown"], "no_conflict", withdraws: true) == "changed"
    expect case.send([id], "no_conflict", withdraws: true) == "saved"
    expect case.send([id], "no_conflict", withdraws: true) == "changed"
    expect case.matches().int_at("standing_conflicts") == 0

    if comes_back { case.set_owners("Rival", [("Globex", "60%")]) }
    expect case.matches().int_at("unreviewed") == if comes_back { 1 } else { 0 }
    expect case.clear() == if comes_back { "unreviewed" } else { "cleared" }
  })
}

test "going back to a stake that was no conflict doesn't end a conflict" with scenarios {
  acme_against(["Rival"], case => {
    case.set_owners("Rival", [("Globex", "10%")])
    _ = case.mark("no_conflict")
    case.set_owners("Rival", [("Globex", "60%")])
    _ = case.mark("conflict")
    case.set_owners("Rival", [("Globex", "10%")])
    expect case.matches().text_at("items.0.review.verdict") == "no_conflict"
    expect case.clear() == "conflict"
    expect decide(case.olga, case.intake, "declined") == "declined"
  })
}

test "a conflict stands after its matter is amended" with scenarios {
  acme_against(["Globex"], case => {
    _ = case.mark("conflict")
    _ = case.olga.put(case.matter, firm.matter_for("ip", "Globex").put("revision", 1).finish())
    expect case.clear() == "conflict"
    expect case.matches().int_at("unreviewed") == 1
    expect case.matches().int_at("standing_conflicts") == 1
    _ = case.mark("no_conflict")
    expect case.clear() == "conflict"

    _ = answer(case.ann, case.intake, owners("Acme", [("Umbrella", "1")]))
    expect case.clear() == "unanswered"
  })
}

test "a colleague has to withdraw a conflict, and both verdicts are kept" with scenarios {
  acme_against(["Globex", "Hooli"], case => {
    globex = case.mark("conflict")
    _ = firm.record_matter(case.olga, "ip", "Hooli")
    both: List<Text> = [first_match(case.olga, case.intake), globex]
    colleague = Case { ..case, olga: firm.officer("otto") }
    expect colleague.send(both, "waived") == "conflict_stands"
    expect colleague.send(both + ["unknown"], "waived") == "changed"
    expect case.matches().int_at("unreviewed") == 1
    expect case.reviews("?standing=true").json_at("items.0.standing") == "true"
    expect colleague.send(both, "waived", withdraws: true, note: "Consent.") == "saved"

    kept = case.reviews()
    expect kept.int_at("items.size") == 3
    first = if kept.text_at("items.0.match_id") == globex { 0 } else { 1 }
    shown = List.filled_by(2, i => {
      ["verdict", "note", "officer"].map(field => kept.text_at("items.{first + i}.{field}"))
    })

    expect shown[0] == ["conflict", "Asked the partner.", case.olga.get("/me").text_at("id")]
    expect shown[1] == ["waived", "Consent.", colleague.olga.get("/me").text_at("id")]
    expect case.reviews("?standing=true").int_at("items.size") == 0
    expect case.clear() == "cleared"
  })
}

test "a conflict that races a waiver and a clearance is refused, or stands" with scenarios {
  acme_against(["Globex"], case => {
    id = first_match(case.olga, case.intake)
    colleague = Case { ..case, olga: firm.officer("otto") }
    ends = simulate(only: [], () => tasks.map_index(3, i => match i {
      0 => case.send([id], "conflict")
      1 => colleague.send([id], "waived")
      else => colleague.clear()
    }))

    expect (ends[0] == "saved") != (ends[2] == "cleared")
    expect case.matches().int_at("standing_conflicts") == if ends[0] == "saved" { 1 } else { 0 }
    expect case.reviews().int_at("items.size") == ends.count(end => end == "saved")
  })
}

// The model knows a match by these. `stake` is the percentage of Rival that Globex owns.
data Facts { client: Text, stake: Int, revision: Int }
data Recorded { id: Text, verdict: Verdict, was_current: Bool }

type Model {
  facts: Facts = Facts { client: "Acme", stake: 0, revision: 1 },
  ids: Map<Facts, Text> = Map(),
  record: List<Recorded> = [],
}

fn Model.latest(self, id: Str) -> Recorded? { @record.filter(each => each.id == id).last() }
fn Model.stands(self, id: Str) -> Bool { @latest(id)?.verdict is some(:conflict) }
fn Model.standing(self) -> Int { @ids.values().count(id => @stands(id)) }

fn Model.is_unreviewed(self) -> Bool {
  @ids.get(@facts) is some(id) and @latest(id)?.was_current != true
}

fn Model.send(edit self, ids: [Text], verdict: Verdict, withdraws: Bool) -> Text {
  current = copy (@ids.get(@facts) else "")
  overruled = ids.filter(id => @stands(id) and verdict is not :conflict)
  if ids.any(id => id != current and not (withdraws and overruled.has(id))) { return "changed" }
  if not overruled.is_empty() and not withdraws { return "conflict_stands" }
  for id in Set.of(ids) {
    @record.push(Recorded { id, verdict, was_current: id == current })
  }

  "saved"
}

// Each item's match id, verdict and `standing`, read two to a page.
fn Case.all_reviews(self, standing: Bool) -> List<Text> {
  var items = List<Text>(), cursor = ""
  loop {
    page = @reviews("?standing={standing}&limit=2&from={cursor}")
    for i in 0..page.int_at("items.size") {
      (id, verdict) = (page.text_at("items.{i}.match_id"), page.text_at("items.{i}.verdict"))
      items.push("{id} {verdict} {page.json_at("items.{i}.standing")}")
    }

    if not page.contains(`"next"`) { return items }
    cursor = page.text_at("next")
  }
}

fn Model.all_reviews(self) -> List<Text> {
  sorted = @record.sorted_by(each => each.id[..])
  List.filled_by(sorted.size, i => {
    Recorded { id, verdict, .. } = sorted[i]
    is_latest = sorted[i + 1..].all(later => later.id != id)
    "{id} {verdict.name} {is_latest and verdict is :conflict}"
  })
}

type Choice = Int where 0 <= it < 3
type Choices = List<Choice> where 1 <= it.size <= 2
type Change = nothing | restake(Choice) | swap_client | amend

// `back` counts from the match that was seen last.
data Round { change: Change, back: Choices, verdict: Verdict, withdraws: Bool }

test "verdicts agree with a plain record of them" (rounds: [Round; 8]) with scenarios {
  set_time_limit(120s)
  acme_against(["Rival"], case => {
    var model = Model {}, seen = List<Text>()
    opening = Round { change: :restake(1), back: [0], verdict: :conflict, withdraws: false }
    for round in [opening] + copy rounds[..] {
      edit facts = model.facts
      match round.change {
        :nothing => {}
        :restake(choice) => {
          facts.stake = choice * 10
          held: List<(Str, Str)> = [("Globex", if choice == 1 { "10%" } else { "20%" })]
          case.set_owners("Rival", held.first_items(choice))
        }
        :swap_client => {
          facts.client = if facts.client == "Acme" { "Initech" } else { "Acme" }
          case.set_parties([client(facts.client), opponent("Rival")])
        }
        :amend => {
          amendment = firm.matter_for("ip", "Globex").put("revision", facts.revision)
          expect case.olga.put(case.matter, amendment.finish()).status() == 200
          facts.revision += 1
        }
      }

      if model.facts.stake > 0 {
        id = case.matches().text_at("items.0.id")
        expect model.ids.all((known, its_id) => (known == model.facts) == (its_id == id))
        model.ids[model.facts] = id
        seen.push(id)
      }

      ids = round.back.map(back => seen[max(seen.size - 1 - back, 0)])
      expected = model.send(ids, round.verdict, round.withdraws)
      expect case.send(ids, round.verdict.name, round.withdraws) == expected
      shown = case.matches()
      expect shown.int_at("standing_conflicts") == model.standing()
      expect shown.int_at("unreviewed") == if model.is_unreviewed() { 1 } else { 0 }
    }

    kept = model.all_reviews()
    expect case.all_reviews(standing: false) == kept
    expect case.all_reviews(standing: true) == kept.filter(item => item.ends_with("true"))

    standing = model.ids.values().filter(id => model.stands(id))
    if not standing.is_empty() {
      expect case.clear() == "conflict"
      expected = model.send(standing, :waived, withdraws: true)
      expect case.send(standing, "waived", withdraws: true) == expected
    }

    expect case.clear() == if model.is_unreviewed() { "unreviewed" } else { "cleared" }
  })
}
