// Scenes about other intakes, which count against an intake as matters do.
import json
import tasks
import server/scenarios { TestClient, kill, start }
import ./answers { NamedParty }
import ./firm { answer, decide, finish_interview, first_match, open_intake, review }
import ./main
import ./saying { client, former_names, opponent, owners }

// An officer, and two lawyers in different teams.
data Staff { olga: TestClient, ann: TestClient, bob: TestClient }

fn with_staff(scene: fn(Staff)) {
  scenarios.run(main.main, settings: firm.admin_settings, () => {
    (ann, bob) = (firm.lawyer("ann", "tax"), firm.lawyer("bob", "ip"))
    scene(Staff { olga: firm.officer("olga"), ann, bob })
  })
}

fn id_of(intake: Str) -> Text { intake.trim_prefix("/intakes/") }

fn set_parties(lawyer: TestClient, intake: Str, parties: List<NamedParty>) {
  expect lawyer.put("{intake}/parties", json.object().put("parties", parties).finish()).status()
    == 200
}

// Each match's entity, source, first role and verdict, and whether it's adverse.
fn Staff.matches(self, intake: Str) -> List<Text> {
  page = @olga.get("{intake}/matches")
  lines = List.filled_by(page.int_at("total"), i => {
    fields = ["entity.name", "source", "likenesses.0.role"]
    var words = fields.map(field => page.text_at("items.{i}.{field}"))
    if page.json_at("items.{i}.is_adverse") == "true" { words.push("adverse") }
    if page.json_at("items.{i}").contains(`"review"`) {
      words.push(page.text_at("items.{i}.review.verdict"))
    }

    words.join(" ")
  })

  lines.sorted()
}

fn Staff.mark_all(self, intake: Str, verdict: Str) -> List<Text> {
  firm.review_all(@olga, intake, verdict)
}

test "only a declined intake's decision shows whether it's kept as a prospect" with scenarios {
  (body, shown) = each(
    (`{"outcome":"declined"}`, "true"),
    (`{"outcome":"declined","keep_prospect":false}`, "false"),
    (`{"outcome":"cleared","keep_prospect":false}`, ""),
  )

  with_staff(staff => {
    intake = open_intake(staff.bob, "Fabrikam", "Tailspin")
    finish_interview(staff.bob, intake)
    reply = staff.olga.post("{intake}/decision", body)
    expect staff.bob.get(intake).json_at("decision") == reply.body
    if shown.is_empty() {
      expect not reply.contains("keep_prospect")
    } else {
      expect reply.json_at("keep_prospect") == shown
    }
  })
}

test "a match with a matter says so, and so does its review" with scenarios {
  with_staff(staff => {
    _ = firm.record_matter(staff.olga, "ip", "Globex")
    intake = open_intake(staff.ann, "Acme", "Globex")
    _ = review(staff.olga, intake, first_match(staff.olga, intake), "waived")
    expect staff.olga.get("{intake}/matches").text_at("items.0.source") == "matter"
    expect staff.olga.get("{intake}/reviews").text_at("items.0.source") == "matter"
  })
}

test "two opposed intakes match each other, and each needs its own reviews" with scenarios {
  is_one_team = each(false, true)
  with_staff(staff => {
    anns = open_intake(staff.ann, "Northwind", "Contoso")
    finish_interview(staff.ann, anns)
    other = open_intake(if is_one_team { staff.ann } else { staff.bob }, "Contoso", "Northwind")
    expect staff.matches(anns)
      == ["Contoso pending client adverse", "Northwind pending opponent adverse"]
    for ours, theirs in Map.of_pairs([(anns, other), (other, anns)]) {
      shown = ["id", "title", "team"].map(field => {
        "\"{field}\":{staff.olga.get(theirs).json_at(field)}"
      })

      for i in 0..2 {
        expect staff.olga.get("{ours}/matches").json_at("items.{i}.matter")
          == "\{{shown.join(",")}}"
      }
    }

    expect decide(staff.olga, anns, "cleared") == "unreviewed"
    _ = staff.mark_all(anns, "waived")
    expect staff.matches(other)
      == ["Contoso pending opponent adverse", "Northwind pending client adverse"]
    expect decide(staff.olga, anns, "cleared") == "cleared"
    expect staff.olga.get("{other}/matches").int_at("unreviewed") == 2

    // A decided intake still lists its prospects.
    expect staff.matches(anns)
      == ["Contoso pending client adverse waived", "Northwind pending opponent adverse waived"]
  })
}

test "a waiver lapses when its prospect clears, which then counts only as a matter" with scenarios {
  with_staff(staff => {
    anns = open_intake(staff.ann, "Northwind", "Contoso")
    bobs = open_intake(staff.bob, "Contoso", "Northwind")
    finish_interview(staff.ann, anns)
    finish_interview(staff.bob, bobs)
    _ = staff.mark_all(anns, "waived")
    old_ids = staff.mark_all(bobs, "waived")
    expect decide(staff.olga, anns, "cleared") == "cleared"

    expect staff.matches(bobs)
      == ["Contoso matter opponent adverse", "Northwind matter client adverse"]
    expect decide(staff.olga, bobs, "cleared") == "unreviewed"
    expect review(staff.olga, bobs, old_ids[0], "waived").text_at("error") == "changed"
    kept = staff.olga.get("{bobs}/reviews")
    expect List.filled_by(kept.int_at("items.size"), i => kept.text_at("items.{i}.source"))
      == ["pending", "pending"]
  })
}

test "a declined intake counts with just its client's side, if it's kept" with scenarios {
  is_kept = each(true, false)
  with_staff(staff => {
    bobs = open_intake(staff.bob, "Fabrikam", "Tailspin")
    _ = answer(staff.bob, bobs, former_names("Fabrikam", ["Litware"]))
    _ = answer(staff.bob, bobs, owners("Fabrikam", [("Umbrella", "25%"), ("Wonka", "24%")]))
    anns = open_intake(staff.ann, "Initech", "Litware")
    opponents = ["Litware", "Umbrella", "Wonka", "Tailspin"].map(name => opponent(name))
    set_parties(staff.ann, anns, [client("Initech")] + opponents)
    _ = staff.mark_all(anns, "no_conflict")
    expect staff.matches(anns) == [
      "Litware pending client adverse no_conflict",
      "Tailspin pending opponent no_conflict",
      "Umbrella pending client_affiliate adverse no_conflict",
      "Wonka pending other no_conflict",
    ]

    if is_kept { _ = decide(staff.olga, bobs, "declined") } else { firm.discard(staff.olga, bobs) }
    kept: List<Text> = [
      "Litware declined client adverse",
      "Umbrella declined client_affiliate adverse",
    ]
    expect staff.matches(anns) == if is_kept { kept } else { [] }
    kill()
    start([])
    expect staff.matches(anns) == if is_kept { kept } else { [] }
  })
}

test "a conflict stands after its prospect has gone" with scenarios {
  with_staff(staff => {
    anns = open_intake(staff.ann, "Northwind", "Contoso")
    finish_interview(staff.ann, anns)
    bobs = open_intake(staff.bob, "Contoso", "Hooli")
    ids = staff.mark_all(anns, "conflict")
    firm.discard(staff.olga, bobs)

    shown = staff.olga.get("{anns}/matches")
    expect shown.int_at("total") == 0 and shown.int_at("standing_conflicts") == 1
    expect decide(staff.olga, anns, "cleared") == "conflict"
    expect review(staff.olga, anns, ids[0], "no_conflict", withdraws: true).status() == 204
    kept = staff.olga.get("{anns}/reviews")
    expect kept.text_at("items.1.source") == "pending"
      and kept.text_at("items.1.matter_id") == id_of(bobs)
    expect decide(staff.olga, anns, "cleared") == "cleared"
  })
}

test "a prospect isn't a matter, and is still hidden from other teams" with scenarios {
  with_staff(staff => {
    _ = open_intake(staff.ann, "Northwind", "Contoso")
    bobs = open_intake(staff.bob, "Contoso", "Northwind")
    expect staff.ann.get(bobs).status() == 404
    expect staff.olga.get("/matters").int_at("items.size") == 0
    expect staff.olga.get("/matters/{id_of(bobs)}").status() == 404
  })
}

test "a verdict outlasts the other team's interview, unless that changes what's alike"
    with scenarios {
  with_staff(staff => {
    anns = open_intake(staff.ann, "Northwind", "Globex")
    bobs = open_intake(staff.bob, "Contoso", "Tailspin")
    set_parties(staff.bob, bobs, [client("Contoso"), opponent("Tailspin"), opponent("Hooli")])
    _ = answer(staff.bob, bobs, owners("Contoso", [("Globex", "10%")]))
    _ = staff.mark_all(anns, "no_conflict")
    expect staff.matches(anns) == ["Globex pending other no_conflict"]

    reviewed = staff.olga.get("{anns}/matches").body
    _ = answer(staff.bob, bobs, owners("Contoso", [("Globex", "20%")]))
    _ = answer(staff.bob, bobs, owners("Tailspin", [("Umbrella", "1")]))
    set_parties(staff.bob, bobs, [opponent("Hooli"), opponent("Tailspin"), client("Contoso")])
    finish_interview(staff.bob, bobs)
    expect staff.olga.get("{anns}/matches").body == reviewed

    _ = answer(staff.bob, bobs, owners("Contoso", [("Globex", "60%")]))
    expect staff.matches(anns) == ["Globex pending client_affiliate adverse"]
    _ = staff.mark_all(anns, "waived")
    _ = answer(staff.bob, bobs, former_names("Globex", ["Initrode"]))
    expect staff.mark_all(anns, "waived").size == 1
    set_parties(staff.bob, bobs, [opponent("Tailspin"), client("Contoso")])
    expect staff.matches(anns) == ["Globex pending client_affiliate adverse"]
  })
}

test "a verdict on a prospect lapses when its own intake's parties or stakes change"
    with scenarios {
  with_staff(staff => {
    _ = open_intake(staff.bob, "Globex", "Hooli")
    anns = open_intake(staff.ann, "Acme", "Rival")
    for stake in ["10%", "20%"] {
      _ = answer(staff.ann, anns, owners("Rival", [("Globex", stake)]))
      expect staff.mark_all(anns, "waived").size == 1
    }

    set_parties(staff.ann, anns, [opponent("Rival"), client("Acme")])
    expect staff.mark_all(anns, "waived").is_empty()
    set_parties(staff.ann, anns, [client("Initech"), opponent("Rival")])
    expect staff.mark_all(anns, "waived").size == 1
  })
}

test "lawyers who work on other intakes don't hold up a clearance" with scenarios {
  with_staff(staff => {
    anns = open_intake(staff.ann, "Northwind", "Contoso")
    finish_interview(staff.ann, anns)
    bobs = open_intake(staff.bob, "Contoso", "Hooli")
    _ = staff.mark_all(anns, "waived")
    worked = simulate(only: [], () => tasks.map_index(3, i => match i {
      0 => decide(staff.olga, anns, "cleared") == "cleared"
      1 => answer(staff.bob, bobs, owners("Hooli", [("Umbrella", "1")])).status() == 200
      else => not open_intake(staff.ann, "Fabrikam", "Tailspin").is_empty()
    }))

    expect worked == [true, true, true]
  })
}

// The model's prospect is Contoso against Tailspin, and perhaps Hooli. Ann opposes Globex, and two
// of Contoso's possible owners are like it.
const investors: [Str; 3] = ["Globex", "Globex Europe", "Umbrella"]

type Three = Int where 0 <= it < 3
type Seat = absent | client | opponent

table Holding | share: Str {
  nothing     | ""
  small       | "10%"
  larger      | "24%"
  significant | "25%"
}

type Edit =
  | hold(investor: Three, holding: Holding)
  | rename(investor: Three, is_renamed: Bool)
  | seat_hooli(Seat)
  | reverse_lists

type Model {
  holdings: [Holding; 3] = [:significant, :small, :significant],
  is_renamed: [Bool; 3] = [false; 3],
  hooli: Seat = :opponent,
  is_reversed: Bool = false,
}

fn Model.apply(edit self, change: Edit) {
  match change {
    :hold(investor, holding) => @holdings[investor] = holding
    // Only a significant owner is asked.
    :rename(investor, is_renamed) => if @holdings[investor] is :significant {
      @is_renamed[investor] = is_renamed
    }
    :seat_hooli(seat) => @hooli = seat
    :reverse_lists => @is_reversed = not @is_reversed
  }
}

fn Model.ordered<T: Copy>(self, take items: List<T>) -> List<T> {
  if @is_reversed { items.reversed() } else { items }
}

fn Model.send(self, bob: TestClient, intake: Str) {
  var parties: List<NamedParty> = [client("Contoso"), opponent("Tailspin")]
  if @hooli is :client { parties.push(client("Hooli")) }
  if @hooli is :opponent { parties.push(opponent("Hooli")) }
  set_parties(bob, intake, @ordered(parties))

  var held = List<(Str, Str)>()
  for i, name in investors {
    if @holdings[i] is not :nothing { held.push((name, @holdings[i].share)) }
  }

  expect answer(bob, intake, owners("Contoso", @ordered(held))).status() == 200
  for i, name in investors {
    if @holdings[i] is not :significant { continue }
    given: List<Str> = if @is_renamed[i] { @ordered(["Initrode", "Vandelay"]) } else { [] }
    expect answer(bob, intake, former_names(name, given)).status() == 200
  }
}

// The entities that are like Globex, each with its role and whether it has former names.
fn Model.alike(self) -> List<(Text, Text, Bool)> {
  var found = List<(Text, Text, Bool)>()
  for i in 0..2 {
    role = if @holdings[i] is :significant { "client_affiliate" } else { "other" }
    if @holdings[i] is not :nothing { found.push((investors[i], role, @is_renamed[i])) }
  }

  found
}

type Ending = declined | discarded | cleared

test "a match's id changes with just what the rules list of its prospect" (
  edits: [Edit; 6],
  ending: Ending,
) with scenarios {
  set_time_limit(120s)
  with_staff(staff => {
    anns = open_intake(staff.ann, "Northwind", "Globex")
    finish_interview(staff.ann, anns)
    bobs = open_intake(staff.bob, "Contoso", "Tailspin")
    var model = Model {}, ids = Map<(Seat, List<(Text, Text, Bool)>), Text>()
    for change in [Edit.reverse_lists] + copy edits[..] {
      model.apply(change)
      model.send(staff.bob, bobs)
      shown = staff.olga.get("{anns}/matches")
      expect shown.int_at("total") == min(model.alike().size, 1)
      if model.alike().is_empty() { continue }

      id = shown.text_at("items.0.id")
      facts = (model.hooli, model.alike())
      expect shown.int_at("items.0.likenesses.size") == model.alike().size
      expect ids.all((known, its_id) => (known == facts) == (its_id == id))
      expect staff.mark_all(anns, "waived").is_empty() == ids.has(facts)
      ids[facts] = id
    }

    // No verdict outlasts the prospect's decision.
    is_left = match ending {
      :declined => {
        _ = decide(staff.olga, bobs, "declined")
        model.alike().any(((_, role, _)) => role == "client_affiliate")
      }
      :discarded => {
        firm.discard(staff.olga, bobs)
        false
      }
      :cleared => {
        finish_interview(staff.bob, bobs)
        _ = staff.mark_all(bobs, "waived")
        expect decide(staff.olga, bobs, "cleared") == "cleared"
        not model.alike().is_empty()
      }
    }

    expect decide(staff.olga, anns, "cleared") == if is_left { "unreviewed" } else { "cleared" }
  })
}
