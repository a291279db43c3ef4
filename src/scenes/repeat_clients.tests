// Scenes about intakes that open with an earlier one's answers.
import json
import tasks
import server/scenarios { Reply, TestClient, kill, start }
import server/two_worlds
import ../answers { NamedParty }
import ./firm { answer, decide, finish_interview, send_parties, with_server }
import ../saying { client, former_names, opponent, owners, subsidiaries }

// The scene gets the usual staff, and the path of Ann's one cleared intake.
fn with_first_intake(scene: fn(TestClient, TestClient, Text)) {
  firm.with_staff((olga, ann) => scene(olga, ann, clear_northwind(olga, ann)))
}

fn clear_northwind(officer: TestClient, lawyer: TestClient) -> Text {
  intake = firm.open_intake(lawyer, "Northwind", "Contoso")
  _ = answer(lawyer, intake, former_names("Northwind", ["Litware"]))
  _ = answer(lawyer, intake, owners("Northwind", [("Umbrella", "60%")]))
  _ = answer(lawyer, intake, subsidiaries("Northwind", [("Fabrikam", "100%")]))
  _ = answer(lawyer, intake, owners("Contoso", [("Wonka", "30%")]))
  clear(officer, lawyer, intake)
  intake
}

fn clear(officer: TestClient, lawyer: TestClient, intake: Str) {
  finish_interview(lawyer, intake)
  _ = firm.review_all(officer, intake, "waived")
  expect decide(officer, intake, "cleared") == "cleared"
}

fn new_intake(parties: List<NamedParty>) -> json.Writer {
  json.object().put("title", "Again").put("parties", parties)
}

fn reopen_with(lawyer: TestClient, parties: List<NamedParty>) -> Reply {
  lawyer.post("/intakes", new_intake(parties).put("reuse_answers", true).finish())
}

fn reopen(lawyer: TestClient, ours: Str, theirs: Str) -> Reply {
  reopen_with(lawyer, [client(ours), opponent(theirs)])
}

fn path_of(reply: Reply) -> Text { "/intakes/{reply.text_at("id")}" }
fn source_of(reply: Reply) -> Text { "/intakes/{reply.text_at("reused_from")}" }

// One field of each item in a list.
fn column(reply: Reply, list: Str, field: Str) -> List<Text> {
  List.filled_by(reply.int_at("{list}.size"), i => reply.text_at("{list}.{i}.{field}"))
}

fn count_about(reply: Reply, list: Str) -> List<(Text, Int)> {
  subjects = column(reply, list, "about")
  Set.of(subjects).keys().map(name => (name, subjects.count(each => each == name)))
}

fn expect_fresh(lawyer: TestClient, opened: Reply) {
  expect opened.status() == 201 and opened.int_at("questions.size") == 6
  shown = lawyer.get(path_of(opened))
  expect shown.int_at("answers.size") == 0
  expect not opened.contains("reused_from") and not shown.contains("reused_from")
}

test "a repeat client's intake opens with its answers, and not the last opponent's" with scenarios {
  name = each("Northwind", "NORTHWIND")
  with_first_intake((olga, ann, first) => {
    opened = reopen(ann, name, "Hooli")
    expect opened.status() == 201 and source_of(opened) == first
    expect count_about(opened, "questions") == [("Hooli", 3)]

    shown = ann.get(path_of(opened))
    expect source_of(shown) == first
    expect count_about(shown, "answers") == [("Northwind", 3), ("Umbrella", 3), ("Fabrikam", 2)]
    expect column(shown, "entities", "name") == [name, "Hooli", "Umbrella", "Fabrikam"]
    expect shown.json_at("entities.0.former_names") == `["Litware"]`
    expect shown.text_at("entities.2.ties.0.stake") == "3/5"
    expect olga.get(path_of(opened)).body == shown.body

    kill()
    start([])
    expect olga.get(path_of(opened)).body == shown.body
  })
}

test "the same parties open with every answer, and wait for reviews of their own" with scenarios {
  with_first_intake((olga, ann, first) => {
    opened = reopen(ann, "Northwind", "Contoso")
    second = path_of(opened)
    expect opened.text_at("status") == "awaiting_decision"
    expect ann.get(second).int_at("answers.size") == 14

    matches = olga.get("{second}/matches")
    expect matches.int_at("unreviewed") == 5
    expect column(matches, "items", "matter.id") == List.filled(5, opened.text_at("reused_from"))
    expect decide(olga, second, "cleared") == "unreviewed"

    // The third has those same five matches, which were waived for the second.
    clear(olga, ann, second)
    third = reopen(ann, "Northwind", "Contoso")
    expect source_of(third) == second
    expect olga.get("{path_of(third)}/matches").int_at("unreviewed") == 10
    expect olga.get("{path_of(third)}/reviews").int_at("items.size") == 0
  })
}

test "only an earlier client who is the first-listed one has its answers reused" with scenarios {
  with_first_intake((olga, ann, first) => {
    for name in ["Northwind Ltd", "Litware", "Contoso", "Fabrikam"] {
      expect_fresh(ann, reopen(ann, name, "Hooli"))
    }

    expect_fresh(ann, reopen_with(ann, [client("Hooli"), client("Northwind")]))
    expect source_of(reopen_with(ann, [opponent("Hooli"), client("Northwind")])) == first
    expect reopen_with(ann, [opponent("Northwind")]).text_at("error") == "no_client"

    joint = path_of(reopen_with(ann, [client("Hooli"), client("Northwind")]))
    clear(olga, ann, joint)
    expect source_of(reopen(ann, "Northwind", "Initech")) == joint
  })
}

test "answers are reused only if that's asked for" with scenarios {
  with_first_intake((olga, ann, first) => {
    body = new_intake([client("Northwind"), opponent("Hooli")])
    expect_fresh(ann, ann.post("/intakes", body.finish()))
    expect_fresh(ann, ann.post("/intakes", body.put("reuse_answers", false).finish()))
    expect ann.post("/intakes", body.put("reuse_answers", "yes").finish()).status() == 400
    expect reopen(olga, "Northwind", "Hooli").text_at("error") == "lawyers_only"
  })
}

test "a reused answer can be corrected, and the correction is reused once it clears"
    with scenarios {
  outcome = each("cleared", "declined")
  with_first_intake((olga, ann, first) => {
    before = ann.get(first).body
    second = path_of(reopen(ann, "Northwind", "Hooli"))
    corrected = answer(ann, second, owners("Northwind", [("Stark", "60%")]))
    expect count_about(corrected, "questions") == [("Hooli", 3), ("Stark", 3)]
    expect source_of(corrected) == first
    expect not column(ann.get(second), "entities", "name").has("Umbrella")
    expect ann.get(first).body == before

    finish_interview(ann, second)
    expect source_of(reopen(ann, "Northwind", "Initech")) == first

    _ = firm.review_all(olga, second, "waived")
    expect decide(olga, second, outcome) == outcome
    expect source_of(ann.get(second)) == first

    third = ann.get(path_of(reopen(ann, "Northwind", "Initech")))
    expect source_of(third) == if outcome == "cleared" { second } else { first }
    expect third.contains("Stark") == (outcome == "cleared")
    expect third.contains("Umbrella") == (outcome == "declined")
  })
}

test "a question that the earlier intake never asked stays open" with scenarios {
  with_first_intake((olga, ann, first) => {
    opened = reopen(ann, "Northwind", "Fabrikam")
    expect column(opened, "questions", "text")
      == ["Who owns Fabrikam, and what share does each hold?"]
    expect ann.get(path_of(opened)).int_at("answers.size") == 8
  })
}

test "a party that's added later gets no earlier answers" with scenarios {
  with_first_intake((olga, ann, first) => {
    second = path_of(reopen(ann, "Northwind", "Hooli"))
    changed = send_parties(ann, second, [client("Northwind"), opponent("Contoso")])
    expect count_about(changed, "questions") == [("Contoso", 3)]
    expect source_of(changed) == first
  })
}

test "the new intake's own threshold says which answers are reused" with scenarios {
  with_first_intake((olga, ann, first) => {
    kill()
    start(["SIGNIFICANT_STAKE=75%"])
    shown = ann.get(path_of(reopen(ann, "Northwind", "Hooli")))
    expect count_about(shown, "answers") == [("Northwind", 3), ("Fabrikam", 2)]
    expect count_about(shown, "questions") == [("Hooli", 3)]
    expect column(shown, "entities", "name").has("Umbrella")
  })
}

test "a colleague's intake is reused, and not one from a team that the lawyer has left"
    with scenarios {
  with_first_intake((olga, ann, first) => {
    bo = firm.hire("bo", firm.lawyer_post("tax"))
    expect source_of(reopen(bo.client, "Northwind", "Hooli")) == first
    clear(olga, bo.client, path_of(reopen(bo.client, "Northwind", "Initech")))

    _ = firm.admin().put("/staff/{bo.id}", firm.lawyer_post("tax-2"))
    expect_fresh(bo.client, reopen(bo.client, "Northwind", "Hooli"))
  })
}

test "a lawyer can't tell that another team has had an intake cleared for her client"
    with scenarios {
  set_time_limit(120s)
  has_her_own = each(false, true)
  two_worlds.run(with_server, worlds => {
    (olga, ann, bo) = (firm.officer("olga"), firm.lawyer("ann", "tax"), firm.lawyer("bo", "tax-2"))
    if has_her_own { _ = clear_northwind(olga, ann) }
    hidden = worlds.secretly(owner: bo, outsiders: [ann], () => bo.get(clear_northwind(olga, bo)))
    expect reopen(ann, "Northwind", "Hooli").contains("reused_from") == has_her_own

    _ = send_parties(ann, path_of(hidden), [client("Northwind")])
    matter = firm.matter_for("tax", "Northwind")
    _ = ann.post("/matters", matter.finish())
    _ = ann.put("/matters/{hidden.text_at("id")}", matter.put("revision", 1).finish())
  })
}

test "an intake that's opened as another clears has just one intake's answers" with scenarios {
  with_first_intake((olga, ann, first) => {
    second = path_of(reopen(ann, "Northwind", "Hooli"))
    _ = answer(ann, second, owners("Northwind", [("Stark", "60%")]))
    finish_interview(ann, second)
    _ = firm.review_all(olga, second, "waived")
    replies = simulate(only: [], () => tasks.map_index(3, i => {
      if i == 0 {
        return olga.post("{second}/decision", `{"outcome":"cleared"}`)
      }

      reopen(ann, "Northwind", "Initech")
    }))

    for opened in replies[1..] {
      shown = ann.get(path_of(opened))
      expect shown.int_at("answers.size") == 8
      expect source_of(shown) == if shown.contains("Stark") { second } else { first }
    }
  })
}
