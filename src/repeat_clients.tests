// Scenes about intakes that open with an earlier one's answers.
import json
import tasks
import server/scenarios { Reply, TestClient, kill, start }
import server/two_worlds
import ./answers { NamedParty }
import ./firm { answer, decide, finish_interview }
import ./main
import ./saying { client, former_names, opponent, owners, subsidiaries }

// An officer, a lawyer, and the path of the lawyer's one cleared intake.
data Office { olga: TestClient, ann: TestClient, first: Text }

fn with_server(scene: fn()) {
  scenarios.run(main.main, settings: firm.admin_settings, scene)
}

fn with_office(scene: fn(Office)) {
  with_server(() => {
    (olga, ann) = (firm.officer("olga"), firm.lawyer("ann", "tax"))
    scene(Office { olga, ann, first: clear_northwind(olga, ann) })
  })
}

fn clear_northwind(officer: TestClient, lawyer: TestClient) -> Text {
  intake = firm.open_intake(lawyer, "Northwind", "Contoso")
  _ = answer(lawyer, intake, former_names("Northwind", ["Litware"]))
  _ = answer(lawyer, intake, owners("Northwind", [("Umbrella", "60%")]))
  _ = answer(lawyer, intake, subsidiaries("Northwind", [("Fabrikam", "100%")]))
  _ = answer(lawyer, intake, owners("Contoso", [("Wonka", "30%")]))
  clear(officer, lawyer, intake)
  intake
}

fn clear(officer: TestClient, lawyer: TestClient, intake: Str) {
  finish_interview(lawyer, intake)
  _ = firm.review_all(officer, intake, "waived")
  expect decide(officer, intake, "cleared") == "cleared"
}

fn new_intake(parties: List<NamedParty>) -> json.Writer {
  json.object().put("title", "Again").put("parties", parties)
}

fn reopen_with(lawyer: TestClient, parties: List<NamedParty>) -> Reply {
  lawyer.post("/intakes", new_intake(parties).put("reuse_answers", true).finish())
}

fn reopen(lawyer: TestClient, ours: Str, theirs: Str) -> Reply {
  reopen_with(lawyer, [client(ours), opponent(theirs)])
}

fn path_of(reply: Reply) -> Text { "/intakes/{reply.text_at("id")}" }
fn source_of(reply: Reply) -> Text { "/intakes/{reply.text_at("reused_from")}" }

// One field of each item in a list.
fn column(reply: Reply, list: Str, field: Str) -> List<Text> {
  List.filled_by(reply.int_at("{list}.size"), i => reply.text_at("{list}.{i}.{field}"))
}

fn count_about(reply: Reply, list: Str) -> List<(Text, Int)> {
  subjects = column(reply, list, "about")
  Set.of(subjects).keys().map(name => (name, subjects.count(each => each == name)))
}

fn expect_fresh(lawyer: TestClient, opened: Reply) {
  expect opened.status() == 201 and opened.int_at("questions.size") == 6
  shown = lawyer.get(path_of(opened))
  expect shown.int_at("answers.size") == 0
  expect not opened.contains("reused_from") and not shown.contains("reused_from")
}

test "a repeat client's intake opens with its answers, and not the last opponent's" with scenarios {
  name = each("Northwind", "NORTHWIND")
  with_office(office => {
    opened = reopen(office.ann, name, "Hooli")
    expect opened.status() == 201 and source_of(opened) == office.first
    expect count_about(opened, "questions") == [("Hooli", 3)]

    shown = office.ann.get(path_of(opened))
    expect source_of(shown) == office.first
    expect count_about(shown, "answers") == [("Northwind", 3), ("Umbrella", 3), ("Fabrikam", 2)]
    expect column(shown, "entities", "name") == [name, "Hooli", "Umbrella", "Fabrikam"]
    expect shown.json_at("entities.0.former_names") == `["Litware"]`
    expect shown.text_at("entities.2.ties.0.stake") == "3/5"
    expect office.olga.get(path_of(opened)).body == shown.body

    kill()
    start([])
    expect office.olga.get(path_of(opened)).body == shown.body
  })
}

test "the same parties open with every answer, and wait for reviews of their own" with scenarios {
  with_office(office => {
    opened = reopen(office.ann, "Northwind", "Contoso")
    second = path_of(opened)
    expect opened.text_at("status") == "awaiting_decision"
    expect office.ann.get(second).int_at("answers.size") == 14

    matches = office.olga.get("{second}/matches")
    expect matches.int_at("unreviewed") == 5
    expect column(matches, "items", "matter.id") == List.filled(5, opened.text_at("reused_from"))
    expect decide(office.olga, second, "cleared") == "unreviewed"

    // The third has those same five matches, which were waived for the second.
    clear(office.olga, office.ann, second)
    third = reopen(office.ann, "Northwind", "Contoso")
    expect source_of(third) == second
    expect office.olga.get("{path_of(third)}/matches").int_at("unreviewed") == 10
    expect office.olga.get("{path_of(third)}/reviews").int_at("items.size") == 0
  })
}

test "only an earlier client who is the first-listed one has its answers reused" with scenarios {
  with_office(office => {
    for name in ["Northwind Ltd", "Litware", "Contoso", "Fabrikam"] {
      expect_fresh(office.ann, reopen(office.ann, name, "Hooli"))
    }

    expect_fresh(office.ann, reopen_with(office.ann, [client("Hooli"), client("Northwind")]))
    expect source_of(reopen_with(office.ann, [opponent("Hooli"), client("Northwind")]))
      == office.first
    expect reopen_with(office.ann, [opponent("Northwind")]).text_at("error") == "no_client"

    joint = path_of(reopen_with(office.ann, [client("Hooli"), client("Northwind")]))
    clear(office.olga, office.ann, joint)
    expect source_of(reopen(office.ann, "Northwind", "Initech")) == joint
  })
}

test "answers are reused only if that's asked for" with scenarios {
  with_office(office => {
    body = new_intake([client("Northwind"), opponent("Hooli")])
    expect_fresh(office.ann, office.ann.post("/intakes", body.finish()))
    expect_fresh(office.ann, office.ann.post("/intakes", body.put("reuse_answers", false).finish()))
    expect office.ann.post("/intakes", body.put("reuse_answers", "yes").finish()).status() == 400
    expect reopen(office.olga, "Northwind", "Hooli").text_at("error") == "lawyers_only"
  })
}

test "a reused answer can be corrected, and the correction is reused once it clears"
    with scenarios {
  outcome = each("cleared", "declined")
  with_office(office => {
    before = office.ann.get(office.first).body
    second = path_of(reopen(office.ann, "Northwind", "Hooli"))
    corrected = answer(office.ann, second, owners("Northwind", [("Stark", "60%")]))
    expect count_about(corrected, "questions") == [("Hooli", 3), ("Stark", 3)]
    expect source_of(corrected) == office.first
    expect not column(office.ann.get(second), "entities", "name").has("Umbrella")
    expect office.ann.get(office.first).body == before

    finish_interview(office.ann, second)
    expect source_of(reopen(office.ann, "Northwind", "Initech")) == office.first

    _ = firm.review_all(office.olga, second, "waived")
    expect decide(office.olga, second, outcome) == outcome
    expect source_of(office.ann.get(second)) == office.first

    third = office.ann.get(path_of(reopen(office.ann, "Northwind", "Initech")))
    expect source_of(third) == if outcome == "cleared" { second } else { office.first }
    expect third.contains("Stark") == (outcome == "cleared")
    expect third.contains("Umbrella") == (outcome == "declined")
  })
}

test "a question that the earlier intake never asked stays open" with scenarios {
  with_office(office => {
    opened = reopen(office.ann, "Northwind", "Fabrikam")
    expect column(opened, "questions", "text")
      == ["Who owns Fabrikam, and what share does each hold?"]
    expect office.ann.get(path_of(opened)).int_at("answers.size") == 8
  })
}

test "a party that's added later gets no earlier answers" with scenarios {
  with_office(office => {
    second = path_of(reopen(office.ann, "Northwind", "Hooli"))
    parties: List<NamedParty> = [client("Northwind"), opponent("Contoso")]
    changed = office.ann.put("{second}/parties", json.object().put("parties", parties).finish())
    expect count_about(changed, "questions") == [("Contoso", 3)]
    expect source_of(changed) == office.first
  })
}

test "the new intake's own threshold says which answers are reused" with scenarios {
  with_office(office => {
    kill()
    start(["SIGNIFICANT_STAKE=75%"])
    shown = office.ann.get(path_of(reopen(office.ann, "Northwind", "Hooli")))
    expect count_about(shown, "answers") == [("Northwind", 3), ("Fabrikam", 2)]
    expect count_about(shown, "questions") == [("Hooli", 3)]
    expect column(shown, "entities", "name").has("Umbrella")
  })
}

test "a colleague's intake is reused, and not one from a team that the lawyer has left"
    with scenarios {
  with_office(office => {
    bo = firm.hire("bo", firm.lawyer_post("tax"))
    expect source_of(reopen(bo.client, "Northwind", "Hooli")) == office.first
    clear(office.olga, bo.client, path_of(reopen(bo.client, "Northwind", "Initech")))

    _ = firm.admin().put("/staff/{bo.id}", firm.lawyer_post("tax-2"))
    expect_fresh(bo.client, reopen(bo.client, "Northwind", "Hooli"))
  })
}

test "a lawyer can't tell that another team has had an intake cleared for her client"
    with scenarios {
  set_time_limit(120s)
  has_her_own = each(false, true)
  two_worlds.run(with_server, worlds => {
    (olga, ann, bo) = (firm.officer("olga"), firm.lawyer("ann", "tax"), firm.lawyer("bo", "tax-2"))
    if has_her_own { _ = clear_northwind(olga, ann) }
    hidden = worlds.secretly(owner: bo, outsiders: [ann], () => bo.get(clear_northwind(olga, bo)))
    expect reopen(ann, "Northwind", "Hooli").contains("reused_from") == has_her_own

    parties: List<NamedParty> = [client("Northwind")]
    _ = ann.put("{path_of(hidden)}/parties", json.object().put("parties", parties).finish())
    matter = firm.matter_for("tax", "Northwind")
    _ = ann.post("/matters", matter.finish())
    _ = ann.put("/matters/{hidden.text_at("id")}", matter.put("revision", 1).finish())
  })
}

test "an intake that's opened as another clears has just one intake's answers" with scenarios {
  with_office(office => {
    second = path_of(reopen(office.ann, "Northwind", "Hooli"))
    _ = answer(office.ann, second, owners("Northwind", [("Stark", "60%")]))
    finish_interview(office.ann, second)
    _ = firm.review_all(office.olga, second, "waived")
    replies = simulate(only: [], () => tasks.map_index(3, i => {
      if i == 0 {
        return office.olga.post("{second}/decision", `{"outcome":"cleared"}`)
      }

      reopen(office.ann, "Northwind", "Initech")
    }))

    for opened in replies[1..] {
      shown = office.ann.get(path_of(opened))
      expect shown.int_at("answers.size") == 8
      expect source_of(shown) == if shown.contains("Stark") { second } else { office.first }
    }
  })
}
