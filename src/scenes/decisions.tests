// Scenes about clearing and declining, and the matter that a cleared intake becomes.
import tasks
import server/scenarios
import ../saying { former_names, owners, subsidiaries }
import ./firm { answer, decide, first_match, review, with_staff, with_two_teams }

test "an intake clears only once it's finished and every match is settled" with scenarios {
  with_staff((olga, ann) => {
    _ = firm.record_matter(olga, "ip", "Rival Inc")
    intake = firm.open_intake(ann, "Acme", "Rival")
    expect decide(olga, intake, "cleared") == "unanswered"

    firm.finish_interview(ann, intake)
    expect decide(ann, intake, "cleared") == "officers_only"
    expect decide(olga, intake, "cleared") == "unreviewed"

    found = first_match(olga, intake)
    _ = review(olga, intake, found, "conflict")
    expect decide(olga, intake, "cleared") == "conflict"

    // A matter that arrives after the review counts too.
    _ = review(olga, intake, found, "waived", withdraws: true)
    _ = firm.record_matter(olga, "ip", "Rivall")
    expect decide(olga, intake, "cleared") == "unreviewed"

    _ = review(olga, intake, first_match(olga, intake), "no_conflict")
    expect ann.get(intake).text_at("status") == "awaiting_decision"
    expect decide(olga, intake, "cleared") == "cleared"
    expect ann.get(intake).text_at("status") == "cleared"
    expect olga.get("{intake}/matches").int_at("unreviewed") == 0
    expect review(olga, intake, found, "conflict").text_at("error") == "decided"
  })
}

test "a decision is final, and the lawyer gets only its message" with scenarios {
  with_staff((olga, ann) => {
    _ = firm.record_matter(olga, "ip", "Rival Inc")
    intake = firm.open_intake(ann, "Acme", "Rival")
    _ = review(olga, intake, first_match(olga, intake), "conflict")
    _ = olga.post("{intake}/decision", `{"outcome":"declined","message":"We can't act."}`)

    reply = ann.get(intake)
    expect reply.text_at("decision.message") == "We can't act."
      and reply.int_at("questions.size") == 0
    expect not reply.contains("Rival Inc") and not reply.contains("Asked the partner")
    expect decide(olga, intake, "cleared") == "decided"
    expect answer(ann, intake, owners("Acme", [])).text_at("error") == "decided"
    expect ann.get("/matters").int_at("items.size") == 0
  })
}

test "a cleared intake becomes a matter with its whole map" with scenarios {
  with_staff((olga, ann) => {
    intake = firm.open_intake(ann, "Acme", "Rival")
    _ = answer(ann, intake, owners("Acme", [("Parent", "90%"), ("Tiny", "1%")]))
    _ = answer(ann, intake, subsidiaries("Rival", [("Child", "1")]))
    _ = answer(ann, intake, former_names("Parent", ["Ancestor", "Elder"]))
    firm.finish_interview(ann, intake)
    expect decide(olga, intake, "cleared") == "cleared"

    matter = ann.get(intake.replace("intakes", "matters"))
    expect List.filled_by(5, i => matter.text_at("parties.{i}.role"))
      == ["client", "opponent", "client_affiliate", "other", "opponent_affiliate"]
    expect matter.json_at("parties.2.former_names") == `["Ancestor","Elder"]`

    later = firm.open_intake(firm.lawyer("bo", "ip"), "Zenith", "Elder")
    expect olga.get("{later}/matches").text_at("items.0.likenesses.0.party") == "Parent"
  })
}

test "an owner of both sides becomes the client's affiliate, whom it's adverse to oppose"
    with scenarios {
  with_staff((olga, ann) => {
    intake = firm.open_intake(ann, "Acme", "Rival")
    _ = answer(ann, intake, owners("Acme", [("Fund", "25%")]))
    _ = answer(ann, intake, owners("Rival", [("Fund", "1")]))
    firm.finish_interview(ann, intake)
    expect decide(olga, intake, "cleared") == "cleared"

    against = firm.open_intake(ann, "Zenith", "Fund")
    reply = olga.get("{against}/matches")
    expect reply.text_at("items.0.likenesses.0.role") == "client_affiliate"
    expect reply.json_at("items.0.is_adverse") == "true"

    firm.discard(olga, against)
    on_behalf = firm.open_intake(ann, "Fund", "Zenith")
    expect olga.get("{on_behalf}/matches").json_at("items.0.is_adverse") == "false"
  })
}

test "of two opposed intakes that are cleared at once, only one clears" with scenarios {
  with_two_teams((olga, ann, bob) => {
    opposed = [firm.open_intake(ann, "Acme", "Rival"), firm.open_intake(bob, "Rival", "Acme")]
    firm.finish_interview(ann, opposed[0])
    firm.finish_interview(bob, opposed[1])
    for intake in opposed { _ = firm.review_all(olga, intake, "waived") }
    outcomes =
      simulate(only: [], () => tasks.map_index(2, i => decide(olga, opposed[i], "cleared")))
    expect outcomes.count(outcome => outcome == "cleared") == 1
  })
}

test "a correction that races a decision isn't cleared unseen" with scenarios {
  with_staff((olga, ann) => {
    _ = firm.record_matter(olga, "ip", "Zenith")
    intake = firm.open_intake(ann, "Acme", "Rival")
    firm.finish_interview(ann, intake)
    worked = simulate(only: [], () => tasks.map_index(2, i => {
      if i == 0 { return decide(olga, intake, "cleared") == "cleared" }
      answer(ann, intake, former_names("Rival", ["Zenith"])).status() == 200
    }))

    expect worked[0] != worked[1]
  })
}

// This runs many times, with a crash, a power loss or a full disk at each write in turn.
test "whatever fails, a clearance and its matter are saved together" with scenarios {
  with_staff((olga, ann) => {
    intake = firm.open_intake(ann, "Acme", "Rival")
    firm.finish_interview(ann, intake)
    reply = simulate(() => olga.post("{intake}/decision", `{"outcome":"cleared"}`))

    is_cleared = ann.get(intake).text_at("status") == "cleared"
    expect is_cleared or reply.end is not :status(200)
    expect ann.get("/matters").int_at("items.size") == if is_cleared { 1 } else { 0 }
  })
}
