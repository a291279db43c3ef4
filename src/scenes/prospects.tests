// Scenes about other intakes, which count against an intake as matters do.
import tasks
import server/scenarios { TestClient, kill, start }
import ../answers { NamedParty }
import ./firm {
  answer, decide, finish_interview, first_match, open_intake, review, review_all, set_parties,
  with_two_teams,
}
import ../saying { client, former_names, opponent, owners }

fn id_of(intake: Str) -> Text { intake.trim_prefix("/intakes/") }

// Each match's entity, source, first role and verdict, and whether it's adverse.
fn summaries(officer: TestClient, intake: Str) -> List<Text> {
  page = officer.get("{intake}/matches")
  lines = List.filled_by(page.int_at("total"), i => {
    fields = ["entity.name", "source", "likenesses.0.role"]
    var words = fields.map(field => page.text_at("items.{i}.{field}"))
    if page.json_at("items.{i}.is_adverse") == "true" { words.push("adverse") }
    if page.json_at("items.{i}").contains(`"review"`) {
      words.push(page.text_at("items.{i}.review.verdict"))
    }

    words.join(" ")
  })

  lines.sorted()
}

test "only a declined intake's decision shows whether it's kept as a prospect" with scenarios {
  (body, shown) = each(
    (`{"outcome":"declined"}`, "true"),
    (`{"outcome":"declined","keep_prospect":false}`, "false"),
    (`{"outcome":"cleared","keep_prospect":false}`, ""),
  )

  with_two_teams((olga, ann, bob) => {
    intake = open_intake(bob, "Fabrikam", "Tailspin")
    finish_interview(bob, intake)
    reply = olga.post("{intake}/decision", body)
    expect bob.get(intake).json_at("decision") == reply.body
    if shown.is_empty() {
      expect not reply.contains("keep_prospect")
    } else {
      expect reply.json_at("keep_prospect") == shown
    }
  })
}

test "a match with a matter says so, and so does its review" with scenarios {
  with_two_teams((olga, ann, bob) => {
    _ = firm.record_matter(olga, "ip", "Globex")
    intake = open_intake(ann, "Acme", "Globex")
    _ = review(olga, intake, first_match(olga, intake), "waived")
    expect olga.get("{intake}/matches").text_at("items.0.source") == "matter"
    expect olga.get("{intake}/reviews").text_at("items.0.source") == "matter"
  })
}

test "two opposed intakes match each other, and each needs its own reviews" with scenarios {
  is_one_team = each(false, true)
  with_two_teams((olga, ann, bob) => {
    anns = open_intake(ann, "Northwind", "Contoso")
    finish_interview(ann, anns)
    other = open_intake(if is_one_team { ann } else { bob }, "Contoso", "Northwind")
    expect summaries(olga, anns)
      == ["Contoso pending client adverse", "Northwind pending opponent adverse"]
    for ours, theirs in Map.of_pairs([(anns, other), (other, anns)]) {
      shown =
        ["id", "title", "team"].map(field => { "\"{field}\":{olga.get(theirs).json_at(field)}" })

      for i in 0..2 {
        expect olga.get("{ours}/matches").json_at("items.{i}.matter") == "\{{shown.join(",")}}"
      }
    }

    expect decide(olga, anns, "cleared") == "unreviewed"
    _ = review_all(olga, anns, "waived")
    expect summaries(olga, other)
      == ["Contoso pending opponent adverse", "Northwind pending client adverse"]
    expect decide(olga, anns, "cleared") == "cleared"
    expect olga.get("{other}/matches").int_at("unreviewed") == 2

    // A decided intake still lists its prospects.
    expect summaries(olga, anns)
      == ["Contoso pending client adverse waived", "Northwind pending opponent adverse waived"]
  })
}

test "a waiver lapses when its prospect clears, which then counts only as a matter" with scenarios {
  with_two_teams((olga, ann, bob) => {
    anns = open_intake(ann, "Northwind", "Contoso")
    bobs = open_intake(bob, "Contoso", "Northwind")
    finish_interview(ann, anns)
    finish_interview(bob, bobs)
    _ = review_all(olga, anns, "waived")
    old_ids = review_all(olga, bobs, "waived")
    expect decide(olga, anns, "cleared") == "cleared"

    expect summaries(olga, bobs)
      == ["Contoso matter opponent adverse", "Northwind matter client adverse"]
    expect decide(olga, bobs, "cleared") == "unreviewed"
    expect review(olga, bobs, old_ids[0], "waived").text_at("error") == "changed"
    kept = olga.get("{bobs}/reviews")
    expect List.filled_by(kept.int_at("items.size"), i => kept.text_at("items.{i}.source"))
      == ["pending", "pending"]
  })
}

test "a declined intake counts with just its client's side, if it's kept" with scenarios {
  is_kept = each(true, false)
  with_two_teams((olga, ann, bob) => {
    bobs = open_intake(bob, "Fabrikam", "Tailspin")
    _ = answer(bob, bobs, former_names("Fabrikam", ["Litware"]))
    _ = answer(bob, bobs, owners("Fabrikam", [("Umbrella", "25%"), ("Wonka", "24%")]))
    anns = open_intake(ann, "Initech", "Litware")
    opponents = ["Litware", "Umbrella", "Wonka", "Tailspin"].map(name => opponent(name))
    set_parties(ann, anns, [client("Initech")] + opponents)
    _ = review_all(olga, anns, "no_conflict")
    expect summaries(olga, anns) == [
      "Litware pending client adverse no_conflict",
      "Tailspin pending opponent no_conflict",
      "Umbrella pending client_affiliate adverse no_conflict",
      "Wonka pending other no_conflict",
    ]

    if is_kept { _ = decide(olga, bobs, "declined") } else { firm.discard(olga, bobs) }
    kept: List<Text> = [
      "Litware declined client adverse",
      "Umbrella declined client_affiliate adverse",
    ]
    expect summaries(olga, anns) == if is_kept { kept } else { [] }
    kill()
    start([])
    expect summaries(olga, anns) == if is_kept { kept } else { [] }
  })
}

test "a conflict stands after its prospect has gone" with scenarios {
  with_two_teams((olga, ann, bob) => {
    anns = open_intake(ann, "Northwind", "Contoso")
    finish_interview(ann, anns)
    bobs = open_intake(bob, "Contoso", "Hooli")
    ids = review_all(olga, anns, "conflict")
    firm.discard(olga, bobs)

    shown = olga.get("{anns}/matches")
    expect shown.int_at("total") == 0 and shown.int_at("standing_conflicts") == 1
    expect decide(olga, anns, "cleared") == "conflict"
    expect review(olga, anns, ids[0], "no_conflict", withdraws: true).status() == 204
    kept = olga.get("{anns}/reviews")
    expect kept.text_at("items.1.source") == "pending"
      and kept.text_at("items.1.matter_id") == id_of(bobs)
    expect decide(olga, anns, "cleared") == "cleared"
  })
}

test "a prospect isn't a matter, and is still hidden from other teams" with scenarios {
  with_two_teams((olga, ann, bob) => {
    _ = open_intake(ann, "Northwind", "Contoso")
    bobs = open_intake(bob, "Contoso", "Northwind")
    expect ann.get(bobs).status() == 404
    expect olga.get("/matters").int_at("items.size") == 0
    expect olga.get("/matters/{id_of(bobs)}").status() == 404
  })
}

test "a verdict outlasts the other team's interview, unless that changes what's alike"
    with scenarios {
  with_two_teams((olga, ann, bob) => {
    anns = open_intake(ann, "Northwind", "Globex")
    bobs = open_intake(bob, "Contoso", "Tailspin")
    set_parties(bob, bobs, [client("Contoso"), opponent("Tailspin"), opponent("Hooli")])
    _ = answer(bob, bobs, owners("Contoso", [("Globex", "10%")]))
    _ = review_all(olga, anns, "no_conflict")
    expect summaries(olga, anns) == ["Globex pending other no_conflict"]

    reviewed = olga.get("{anns}/matches").body
    _ = answer(bob, bobs, owners("Contoso", [("Globex", "20%")]))
    _ = answer(bob, bobs, owners("Tailspin", [("Umbrella", "1")]))
    set_parties(bob, bobs, [opponent("Hooli"), opponent("Tailspin"), client("Contoso")])
    finish_interview(bob, bobs)
    expect olga.get("{anns}/matches").body == reviewed

    _ = answer(bob, bobs, owners("Contoso", [("Globex", "60%")]))
    expect summaries(olga, anns) == ["Globex pending client_affiliate adverse"]
    _ = review_all(olga, anns, "waived")
    _ = answer(bob, bobs, former_names("Globex", ["Initrode"]))
    expect review_all(olga, anns, "waived").size == 1
    set_parties(bob, bobs, [opponent("Tailspin"), client("Contoso")])
    expect summaries(olga, anns) == ["Globex pending client_affiliate adverse"]
  })
}

test "a verdict on a prospect lapses when its own intake's parties or stakes change"
    with scenarios {
  with_two_teams((olga, ann, bob) => {
    _ = open_intake(bob, "Globex", "Hooli")
    anns = open_intake(ann, "Acme", "Rival")
    for stake in ["10%", "20%"] {
      _ = answer(ann, anns, owners("Rival", [("Globex", stake)]))
      expect review_all(olga, anns, "waived").size == 1
    }

    set_parties(ann, anns, [opponent("Rival"), client("Acme")])
    expect review_all(olga, anns, "waived").is_empty()
    set_parties(ann, anns, [client("Initech"), opponent("Rival")])
    expect review_all(olga, anns, "waived").size == 1
  })
}

test "lawyers who work on other intakes don't hold up a clearance" with scenarios {
  with_two_teams((olga, ann, bob) => {
    anns = open_intake(ann, "Northwind", "Contoso")
    finish_interview(ann, anns)
    bobs = open_intake(bob, "Contoso", "Hooli")
    _ = review_all(olga, anns, "waived")
    worked = simulate(only: [], () => tasks.map_index(3, i => match i {
      0 => decide(olga, anns, "cleared") == "cleared"
      1 => answer(bob, bobs, owners("Hooli", [("Umbrella", "1")])).status() == 200
      else => not open_intake(ann, "Fabrikam", "Tailspin").is_empty()
    }))

    expect worked == [true, true, true]
  })
}

// The model's prospect is Contoso against Tailspin, and perhaps Hooli. Ann opposes Globex, and two
// of Contoso's possible owners are like it.
const investors: [Str; 3] = ["Globex", "Globex Europe", "Umbrella"]

type Three = Int where 0 <= it < 3
type Seat = absent | client | opponent

table Holding | share: Str {
  nothing     | ""
  small       | "10%"
  larger      | "24%"
  significant | "25%"
}

type Edit =
  | hold(investor: Three, holding: Holding)
  | rename(investor: Three, is_renamed: Bool)
  | seat_hooli(Seat)
  | reverse_lists

type Model {
  holdings: [Holding; 3] = [:significant, :small, :significant],
  is_renamed: [Bool; 3] = [false; 3],
  hooli: Seat = :opponent,
  is_reversed: Bool = false,
}

fn Model.apply(edit self, change: Edit) {
  match change {
    :hold(investor, holding) => @holdings[investor] = holding
    // Only a significant owner is asked.
    :rename(investor, is_renamed) => if @holdings[investor] is :significant {
      @is_renamed[investor] = is_renamed
    }
    :seat_hooli(seat) => @hooli = seat
    :reverse_lists => @is_reversed = not @is_reversed
  }
}

fn Model.ordered<T: Copy>(self, take items: List<T>) -> List<T> {
  if @is_reversed { items.reversed() } else { items }
}

fn Model.send(self, bob: TestClient, intake: Str) {
  var parties: List<NamedParty> = [client("Contoso"), opponent("Tailspin")]
  if @hooli is :client { parties.push(client("Hooli")) }
  if @hooli is :opponent { parties.push(opponent("Hooli")) }
  set_parties(bob, intake, @ordered(parties))

  var held = List<(Str, Str)>()
  for i, name in investors {
    if @holdings[i] is not :nothing { held.push((name, @holdings[i].share)) }
  }

  expect answer(bob, intake, owners("Contoso", @ordered(held))).status() == 200
  for i, name in investors {
    if @holdings[i] is not :significant { continue }
    given: List<Str> = if @is_renamed[i] { @ordered(["Initrode", "Vandelay"]) } else { [] }
    expect answer(bob, intake, former_names(name, given)).status() == 200
  }
}

// The entities that are like Globex, each with its role and whether it has former names.
fn Model.alike(self) -> List<(Text, Text, Bool)> {
  var found = List<(Text, Text, Bool)>()
  for i in 0..2 {
    role = if @holdings[i] is :significant { "client_affiliate" } else { "other" }
    if @holdings[i] is not :nothing { found.push((investors[i], role, @is_renamed[i])) }
  }

  found
}

type Ending = declined | discarded | cleared

test "a match's id changes with just what the rules list of its prospect" (
  edits: [Edit; 6],
  ending: Ending,
) with scenarios {
  set_time_limit(120s)
  with_two_teams((olga, ann, bob) => {
    anns = open_intake(ann, "Northwind", "Globex")
    finish_interview(ann, anns)
    bobs = open_intake(bob, "Contoso", "Tailspin")
    var model = Model {}, ids = Map<(Seat, List<(Text, Text, Bool)>), Text>()
    for change in [Edit.reverse_lists] + copy edits[..] {
      model.apply(change)
      model.send(bob, bobs)
      shown = olga.get("{anns}/matches")
      expect shown.int_at("total") == min(model.alike().size, 1)
      if model.alike().is_empty() { continue }

      id = shown.text_at("items.0.id")
      facts = (model.hooli, model.alike())
      expect shown.int_at("items.0.likenesses.size") == model.alike().size
      expect ids.all((known, its_id) => (known == facts) == (its_id == id))
      expect review_all(olga, anns, "waived").is_empty() == ids.has(facts)
      ids[facts] = id
    }

    // No verdict outlasts the prospect's decision.
    is_left = match ending {
      :declined => {
        _ = decide(olga, bobs, "declined")
        model.alike().any(((_, role, _)) => role == "client_affiliate")
      }
      :discarded => {
        firm.discard(olga, bobs)
        false
      }
      :cleared => {
        finish_interview(bob, bobs)
        _ = review_all(olga, bobs, "waived")
        expect decide(olga, bobs, "cleared") == "cleared"
        not model.alike().is_empty()
      }
    }

    expect decide(olga, anns, "cleared") == if is_left { "unreviewed" } else { "cleared" }
  })
}
