// Scenes about a lawyer's questions and answers.
import tasks
import server/scenarios { kill, start }
import ../saying { former_names, owners, subsidiaries }
import ./firm { answer, with_server }

test "an interview follows a circle of owners, and ends" with scenarios {
  with_server(() => {
    ann = firm.lawyer("ann", "tax")
    intake = firm.open_intake(ann, "Acme", "Rival")
    expect ann.get(intake).text_at("questions.1.text")
      == "Who owns Acme, and what share does each hold?"

    _ = answer(ann, intake, owners("Rival", [("Fund", "20%"), ("Loop", "40%")]))
    _ = answer(ann, intake, owners("Loop", [("Rival", "1/2")]))
    reply = ann.get(intake)
    expect reply.json_at("entities.2.ties.0")
      == `{"side":"opponent","party":"Rival","relation":"owner","stake":"1/4"}`
    expect reply.contains("Who owns Fund")
    expect ann.get("/intakes?status=awaiting_decision").int_at("items.size") == 0

    firm.finish_interview(ann, intake)
    expect ann.get(intake).int_at("answers.size") == 12
    expect ann.get("/intakes?status=awaiting_decision").int_at("items.size") == 1
  })
}

test "an answer that's refused says why, and changes nothing" with scenarios {
  with_server(() => {
    ann = firm.lawyer("ann", "tax")
    intake = firm.open_intake(ann, "Acme", "Rival")
    before = ann.get(intake).body
    expect answer(ann, intake, owners("Acme", [("A", "60%"), ("B", "60%")])).text_at("message")
      == "the shares in Acme would add up to more than 100%"
    expect answer(ann, intake, owners("Stranger", [])).text_at("error") == "not_asked"
    expect firm.send_parties(ann, intake, []).text_at("error") == "no_client"

    float = `{"topic":"owners","about":"Acme","stakes":[{"name":"A","share":0.5}]}`
    expect ann.post("{intake}/answers", float).status() == 400
    expect ann.get(intake).body == before
  })
}

test "an answer can't give a holding another share, or list an entity twice" with scenarios {
  with_server(() => {
    ann = firm.lawyer("ann", "tax")
    intake = firm.open_intake(ann, "Acme", "Rival")
    _ = answer(ann, intake, owners("Acme", [("Parent", "60%")]))
    before = ann.get(intake).body

    other_share = answer(ann, intake, subsidiaries("Parent", [("Acme", "61%")]))
    expect other_share.status() == 409 and other_share.text_at("error") == "contradiction"
    expect other_share.text_at("message") == "another answer gives Parent a different share of Acme"

    twice = answer(ann, intake, subsidiaries("Parent", [("Child", "10%"), ("CHILD", "10%")]))
    expect twice.status() == 400 and twice.text_at("error") == "named_twice"
    expect twice.text_at("message") == "CHILD is in the list twice"

    expect ann.get(intake).body == before
    expect answer(ann, intake, subsidiaries("Parent", [("Acme", "3/5")])).status() == 200
  })
}

test "an owner that a correction has cut off doesn't keep its shares" with scenarios {
  with_server(() => {
    ann = firm.lawyer("ann", "tax")
    intake = firm.open_intake(ann, "Acme", "Rival")
    for parent in ["Prent", "Parent"] {
      expect answer(ann, intake, owners("Rival", [(parent, "1")])).status() == 200
      expect answer(ann, intake, subsidiaries(parent, [("Sister", "1")])).status() == 200
    }

    // Its answer counts again if it returns.
    both = owners("Rival", [("Prent", "1/2"), ("Parent", "1/2")])
    expect answer(ann, intake, both).text_at("error") == "over_owned"
  })
}

test "colleagues who answer at the same time lose nothing" with scenarios {
  with_server(() => {
    team = [firm.lawyer("ann", "tax"), firm.lawyer("bo", "tax")]
    intake = firm.open_intake(team[0], "Acme", "Rival")
    given = [former_names("Acme", ["Apex"]), subsidiaries("Rival", [("Child", "1")])]
    _ = simulate(only: [], () => tasks.map_index(2, i => answer(team[i], intake, given[i])))
    expect team[0].get(intake).int_at("answers.size") == 2
  })
}

test "an intake keeps the threshold that it was opened with" with scenarios {
  with_server(() => {
    ann = firm.lawyer("ann", "tax")
    earlier = firm.open_intake(ann, "Acme", "Rival")
    kill()
    start(["SIGNIFICANT_STAKE=10%"])
    later = firm.open_intake(ann, "Acme", "Rival")
    expect ann.get(earlier).text_at("threshold") == "1/4"
    expect not answer(ann, earlier, owners("Acme", [("Fund", "10%")])).contains("Fund")
    expect answer(ann, later, owners("Acme", [("Fund", "10%")])).contains("Fund")
  })
}
