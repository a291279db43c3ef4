// These tests run the real server on a simulated network, disk and clock.
import json
import tasks
import server/access_test { Customer }
import server/request_search
import server/scenarios
import ./answers { Answer }
import ./register
import ./saying { former_names, owners, subsidiaries }
import ./scenes/firm {
  answer, decide, first_match, review, with_server, with_staff, with_two_teams,
}

test "an officer sees a match grow out of the answers, with its path" with scenarios {
  with_staff((olga, ann) => {
    _ = firm.record_matter(olga, "ip", "Nordwind Shipping GmbH")
    intake = firm.open_intake(ann, "Acme", "Rival")
    _ = answer(ann, intake, owners("Rival", [("Parent", "2/3")]))
    _ = answer(ann, intake, subsidiaries("Parent", [("Boreas", "50%")]))
    expect olga.get("{intake}/matches").int_at("total") == 0

    _ = answer(ann, intake, former_names("Boreas", ["Nordwynd Shipping Ltd."]))
    reply = olga.get("{intake}/matches")
    expect reply.int_at("total") == 1 and reply.json_at("items.0.is_adverse") == "true"
    expect reply.text_at("items.0.matter.team") == "ip"
    expect reply.text_at("items.0.likenesses.0.in_intake") == "Nordwynd Shipping Ltd."
    expect reply.text_at("items.0.entity.ties.0.stake") == "1/3"
    expect reply.json_at("items.0.paths.0.steps")
      == `[{"owner":"Parent","company":"Rival","share":"2/3"},{"owner":"Parent","company":"Boreas","share":"1/2"}]`
    expect ann.get("{intake}/matches").status() == 403
  })
}

test "an owner who's too small to follow is still compared, and matches come in pages"
    with scenarios {
  with_staff((olga, ann) => {
    for _ in 0..3 { _ = firm.record_matter(olga, "ip", "Tiny Fund") }
    intake = firm.open_intake(ann, "Acme", "Rival")
    _ = answer(ann, intake, owners("Acme", [("Tiny Fund", "0.1%")]))

    first = olga.get("{intake}/matches?limit=2")
    second = olga.get("{intake}/matches?limit=2&from={first.text_at("next")}")
    expect first.int_at("items.size") == 2 and first.json_at("items.0.is_adverse") == "false"
    expect second.int_at("items.size") == 1 and not second.contains(`"next"`)
    expect not first.contains(second.text_at("items.0.id"))
  })
}

test "a review lasts only as long as what the officer saw" with scenarios {
  with_staff((olga, ann) => {
    matter = firm.record_matter(olga, "ip", "Fund")
    intake = firm.open_intake(ann, "Acme", "Rival")
    _ = answer(ann, intake, owners("Acme", [("Fund", "50%")]))
    seen = first_match(olga, intake)
    expect review(ann, intake, seen, "no_conflict").status() == 403
    expect review(olga, intake, seen, "no_conflict").status() == 204

    _ = answer(ann, intake, former_names("Rival", ["Unrelated"]))
    expect olga.get("{intake}/matches").text_at("items.0.review.verdict") == "no_conflict"
    expect olga.get("{intake}/matches?unreviewed=true").int_at("items.size") == 0

    // The fund turns out to own the opponent too.
    _ = answer(ann, intake, owners("Rival", [("Fund", "1")]))
    expect review(olga, intake, seen, "no_conflict").status() == 409
    expect review(olga, intake, first_match(olga, intake), "waived").status() == 204

    _ = olga.put(matter, firm.matter_for("tax", "Fund").put("revision", 1).finish())
    expect olga.get("{intake}/matches").int_at("unreviewed") == 1
    expect olga.get("{intake}/reviews").int_at("items.size") == 2
    expect ann.get("{intake}/reviews").status() == 403
  })
}

test "a review lapses if only the entity's names, its stake or its path change" with scenarios {
  // The fund's strongest chain to Acme is through Left, and a weaker one is through Right.
  corrections: List<Answer> = each(
    [former_names("Fund", ["Trust"])],
    [owners("Right", [("Fund", "2/10")])],
    [owners("Left", [("Fund", "1/10")]), owners("Right", [("Fund", "9/10")])],
  )

  with_staff((olga, ann) => {
    _ = firm.record_matter(olga, "ip", "Fund")
    intake = firm.open_intake(ann, "Acme", "Rival")
    _ = answer(ann, intake, owners("Acme", [("Left", "1/2"), ("Right", "1/2")]))
    _ = answer(ann, intake, owners("Left", [("Fund", "9/10")]))
    _ = answer(ann, intake, owners("Right", [("Fund", "1/10")]))
    firm.finish_interview(ann, intake)
    _ = review(olga, intake, first_match(olga, intake), "no_conflict")
    expect olga.get("{intake}/matches").int_at("unreviewed") == 0

    for correction in corrections { expect answer(ann, intake, correction).status() == 200 }
    expect decide(olga, intake, "cleared") == "unreviewed"
  })
}

test "an intake clears only once it's finished and every match is settled" with scenarios {
  with_staff((olga, ann) => {
    _ = firm.record_matter(olga, "ip", "Rival Inc")
    intake = firm.open_intake(ann, "Acme", "Rival")
    expect decide(olga, intake, "cleared") == "unanswered"

    firm.finish_interview(ann, intake)
    expect decide(ann, intake, "cleared") == "officers_only"
    expect decide(olga, intake, "cleared") == "unreviewed"

    found = first_match(olga, intake)
    _ = review(olga, intake, found, "conflict")
    expect decide(olga, intake, "cleared") == "conflict"

    // A matter that arrives after the review counts too.
    _ = review(olga, intake, found, "waived", withdraws: true)
    _ = firm.record_matter(olga, "ip", "Rivall")
    expect decide(olga, intake, "cleared") == "unreviewed"

    _ = review(olga, intake, first_match(olga, intake), "no_conflict")
    expect ann.get(intake).text_at("status") == "awaiting_decision"
    expect decide(olga, intake, "cleared") == "cleared"
    expect ann.get(intake).text_at("status") == "cleared"
    expect olga.get("{intake}/matches").int_at("unreviewed") == 0
    expect review(olga, intake, found, "conflict").text_at("error") == "decided"
  })
}

// Takes an intake against `opponent` to its clearance, in a firm whose one matter is for `client`.
fn expect_clearance(client: Str, opponent: Str, needs_review: Bool) {
  with_staff((olga, ann) => {
    _ = firm.record_matter(olga, "ip", client)
    intake = firm.open_intake(ann, "Northwind", opponent)
    firm.finish_interview(ann, intake)
    expect olga.get("{intake}/matches").int_at("total") == if needs_review { 1 } else { 0 }
    if needs_review {
      expect decide(olga, intake, "cleared") == "unreviewed"
      _ = review(olga, intake, first_match(olga, intake), "no_conflict")
    }

    expect decide(olga, intake, "cleared") == "cleared"
  })
}

test "a title, a suffix or a remark doesn't let an intake against a client clear" with scenarios {
  (a, b) = each(
    ("Jane M. Doe", "Dr. Jane Doe"),
    ("John A. Smith", "John Smith Jr."),
    ("John A. Smith", "John Smith (b. 1970)"),
    ("John Smith (Leeds)", "John Smith (b. 1970)"),
    ("Alphabet (Google)", "Google"),
  )

  (client, opponent) = each((a, b), (b, a))
  expect_clearance(client, opponent, needs_review: true)
}

test "a foreign legal form doesn't let an intake against a client clear" with scenarios {
  (a, b) = each(
    ("Maersk Line", "Maersk A/S"),
    ("Nokia Networks", "Nokia Oyj"),
    ("Tata Steel", "Tata Pvt. Ltd."),
    ("Siemens Energy AG", "Siemens Aktiengesellschaft"),
    ("Acme Sp. z o.o.", "Acme s.r.o."),
    ("ASA", "ASA Trading"),
  )

  (client, opponent) = each((a, b), (b, a))
  expect_clearance(client, opponent, needs_review: true)
}

test "periods between letters don't let an intake against a client clear" with scenarios {
  (a, b) = each(
    ("IBM Canada", "I.B.M."),
    ("IBM Canada", "I. B. M."),
    ("BP America Inc.", "B.P. p.l.c."),
    ("John Ewing", "J. R. Ewing"),
  )

  (client, opponent) = each((a, b), (b, a))
  expect_clearance(client, opponent, needs_review: true)
}

test "extra words don't let an intake against a client with a short name clear" with scenarios {
  (a, b) = each(
    ("H&M", "H & M Hennes & Mauritz"),
    ("K+S AG", "K+S Minerals"),
    ("X Corp.", "X Payments LLC"),
    ("SAS", "SAS Institute Inc."),
    ("The Limited", "Limited Brands"),
  )

  (client, opponent) = each((a, b), (b, a))
  expect_clearance(client, opponent, needs_review: true)
}

test "a typo in a common word doesn't let an intake against a client clear" with scenarios {
  (a, b) =
    each(("Acme Steel Corporation", "Acme Corporaton"), ("Acme Holdings Europe", "Acme Holdngs"))
  (client, opponent) = each((a, b), (b, a))
  expect_clearance(client, opponent, needs_review: true)
}

test "a hyphen or an ampersand in a word doesn't let an intake against a client clear"
    with scenarios {
  (a, b) = each(
    ("Coca-Cola", "Hellenic CocaCola"),
    ("Wal-Mart", "Wallmart Stores"),
    ("Ban Ki-moon", "Kimoon Ban"),
    ("AT&T", "ATT Mobility"),
  )

  (client, opponent) = each((a, b), (b, a))
  expect_clearance(client, opponent, needs_review: true)
}

test "an abbreviation doesn't let an intake against a client clear" with scenarios {
  (a, b, needs_review) = each(
    ("American Bar Association", "American Bar Assoc.", true),
    ("Assoc. of Builders", "Builders Association", true),
    ("Smith Assoc.", "Smith Associates", true),
    ("Warner Bros.", "WarnerBros", true),
    ("Acme Mgmt", "Acme Mgt", true),
    ("Smith Bros", "Smith Bors", true),
    ("Peter Bross", "Peter Bros", true),
    ("Warner Bros.", "Lehman Bros.", false),
    ("Acme Mgmt", "Zenith Mgt", false),
  )

  (client, opponent) = each((a, b), (b, a))
  expect_clearance(client, opponent, needs_review)
}

test "a typo in a word such as Limited doesn't let an intake against a client clear"
    with scenarios {
  (a, b, needs_review) = each(
    ("Acme Trading Ltd", "Acme Limted", true),
    ("Globex Energy Corp", "Globex Corporaton", true),
    ("Tyrell Energy Inc", "Tyrell Holdngs", true),
    ("Acme Limted", "Zenith Limted", false),
    ("William Golding", "William Smith", false),
    ("Carl Smith", "John Smith", false),
  )

  (client, opponent) = each((a, b), (b, a))
  expect_clearance(client, opponent, needs_review)
}

test "a word that one name splits doesn't let an intake against a client clear" with scenarios {
  (a, b, needs_review) = each(
    ("Wang Xiaoming", "Xiao Ming Wang", true),
    ("Kim Min Jun", "Minjun Kim", true),
    ("Mary Ann Smith", "Smith, Maryann", true),
    ("Van der Berg, Jan", "Jan Vanderberg", true),
    ("ATT Mobility", "AT & T", true),
    ("xAI Labs", "X.AI", true),
    ("Global Amazoncom", "Amazon.com", true),
    ("Banque D Or", "D'Or", true),
    ("Wang Xiaoming", "Jian Guo Wang", false),
    ("Kim Min Jun", "Minjun Park", false),
    ("xAI Labs", "Y.AI", false),
    ("H&M", "HM Treasury", false),
  )

  (client, opponent) = each((a, b), (b, a))
  expect_clearance(client, opponent, needs_review)
}

test "names that end in the same legal form need a review only if the rest is alike"
    with scenarios {
  (a, b, needs_review) = each(
    ("Allegro Sp. z o.o.", "Alegro Sp. z o.o.", true),
    ("Cemex S.A. de C.V.", "Cemex Mexico S.A. de C.V.", true),
    ("J. Smith P.C.", "John Smith P.C.", true),
    ("Allegro Sp. z o.o.", "Orlen Sp. z o.o.", false),
    ("Cemex S.A. de C.V.", "Grupo Bimbo S.A. de C.V.", false),
    ("John A. Smith P.C.", "Adams P.C.", false),
  )

  (client, opponent) = each((a, b), (b, a))
  expect_clearance(client, opponent, needs_review)
}

test "a name with a letter twice needs a review only if the other has it twice" with scenarios {
  (a, b, needs_review) = each(
    ("J&J", "J & J Snack Foods", true),
    ("J&J", "Mary J. Blige", false),
    ("J&J", "J.P. Morgan", false),
  )

  (client, opponent) = each((a, b), (b, a))
  expect_clearance(client, opponent, needs_review)
}

test "sharing only a title, a remark, a legal form or initials needs no review" with scenarios {
  (a, b) = each(
    ("Dr. Mary Smith", "Dr. Jane Doe"),
    ("Mary Jones (b. 1970)", "John Smith (b. 1970)"),
    ("Carlsberg A/S", "Maersk A/S"),
    ("John Smith", "J. S."),
  )

  (client, opponent) = each((a, b), (b, a))
  expect_clearance(client, opponent, needs_review: false)
}

test "a titled owner matches a client's former name, and both are shown as typed" with scenarios {
  with_staff((olga, ann) => {
    client = `{"name":"Jane Roberts","former_names":["Jane M. Doe"],"role":"client"}`
    _ = olga.post("/matters", `{"title":"Will","team":"ip","parties":[` + client + "]}")
    intake = firm.open_intake(ann, "Acme", "Rival")
    _ = answer(ann, intake, owners("Rival", [("Dr. Jane Doe", "60%")]))

    reply = olga.get("{intake}/matches")
    expect reply.int_at("total") == 1 and reply.text_at("items.0.entity.ties.0.stake") == "3/5"
    expect reply.text_at("items.0.likenesses.0.in_intake") == "Dr. Jane Doe"
    expect reply.text_at("items.0.likenesses.0.in_matter") == "Jane M. Doe"
  })
}

test "the first way that an entity is written doesn't hide a client who is like the second"
    with scenarios {
  (first, second) = each(("JP Morgan", "J.P. Morgan"), ("J.P. Morgan", "JP Morgan"))
  with_staff((olga, ann) => {
    _ = firm.record_matter(olga, "ip", "John Pierpont Morgan")
    intake = firm.open_intake(ann, "Acme", "Rival")
    _ = answer(ann, intake, owners("Acme", [(first, "1%")]))
    _ = answer(ann, intake, owners("Rival", [(second, "90%")]))
    firm.finish_interview(ann, intake)
    expect ann.get(intake).int_at("entities.size") == 3
    expect decide(olga, intake, "cleared") == "unreviewed"
  })
}

test "the way that an answer's subject is written doesn't hide a client" with scenarios {
  with_staff((olga, ann) => {
    _ = firm.record_matter(olga, "ip", "John Pierpont Morgan")
    intake = firm.open_intake(ann, "Acme", "JP Morgan")
    expect answer(ann, intake, owners("J.P. Morgan", [])).status() == 200
    firm.finish_interview(ann, intake)
    expect decide(olga, intake, "cleared") == "unreviewed"
  })
}

test "namesakes with different remarks are two entities" with scenarios {
  with_server(() => {
    ann = firm.lawyer("ann", "tax")
    intake = firm.open_intake(ann, "John Smith (Leeds)", "John Smith (b. 1970)")
    expect ann.get(intake).int_at("entities.size") == 2
  })
}

test "a decision is final, and the lawyer gets only its message" with scenarios {
  with_staff((olga, ann) => {
    _ = firm.record_matter(olga, "ip", "Rival Inc")
    intake = firm.open_intake(ann, "Acme", "Rival")
    _ = review(olga, intake, first_match(olga, intake), "conflict")
    _ = olga.post("{intake}/decision", `{"outcome":"declined","message":"We can't act."}`)

    reply = ann.get(intake)
    expect reply.text_at("decision.message") == "We can't act."
      and reply.int_at("questions.size") == 0
    expect not reply.contains("Rival Inc") and not reply.contains("Asked the partner")
    expect decide(olga, intake, "cleared") == "decided"
    expect answer(ann, intake, owners("Acme", [])).text_at("error") == "decided"
    expect ann.get("/matters").int_at("items.size") == 0
  })
}

test "a cleared intake becomes a matter with its whole map" with scenarios {
  with_staff((olga, ann) => {
    intake = firm.open_intake(ann, "Acme", "Rival")
    _ = answer(ann, intake, owners("Acme", [("Parent", "90%"), ("Tiny", "1%")]))
    _ = answer(ann, intake, subsidiaries("Rival", [("Child", "1")]))
    _ = answer(ann, intake, former_names("Parent", ["Ancestor", "Elder"]))
    firm.finish_interview(ann, intake)
    expect decide(olga, intake, "cleared") == "cleared"

    matter = ann.get(intake.replace("intakes", "matters"))
    expect List.filled_by(5, i => matter.text_at("parties.{i}.role"))
      == ["client", "opponent", "client_affiliate", "other", "opponent_affiliate"]
    expect matter.json_at("parties.2.former_names") == `["Ancestor","Elder"]`

    later = firm.open_intake(firm.lawyer("bo", "ip"), "Zenith", "Elder")
    expect olga.get("{later}/matches").text_at("items.0.likenesses.0.party") == "Parent"
  })
}

test "an owner of both sides becomes the client's affiliate, whom it's adverse to oppose"
    with scenarios {
  with_staff((olga, ann) => {
    intake = firm.open_intake(ann, "Acme", "Rival")
    _ = answer(ann, intake, owners("Acme", [("Fund", "25%")]))
    _ = answer(ann, intake, owners("Rival", [("Fund", "1")]))
    firm.finish_interview(ann, intake)
    expect decide(olga, intake, "cleared") == "cleared"

    against = firm.open_intake(ann, "Zenith", "Fund")
    reply = olga.get("{against}/matches")
    expect reply.text_at("items.0.likenesses.0.role") == "client_affiliate"
    expect reply.json_at("items.0.is_adverse") == "true"

    firm.discard(olga, against)
    on_behalf = firm.open_intake(ann, "Fund", "Zenith")
    expect olga.get("{on_behalf}/matches").json_at("items.0.is_adverse") == "false"
  })
}

test "of two opposed intakes that are cleared at once, only one clears" with scenarios {
  with_two_teams((olga, ann, bob) => {
    opposed = [firm.open_intake(ann, "Acme", "Rival"), firm.open_intake(bob, "Rival", "Acme")]
    firm.finish_interview(ann, opposed[0])
    firm.finish_interview(bob, opposed[1])
    for intake in opposed { _ = firm.review_all(olga, intake, "waived") }
    outcomes =
      simulate(only: [], () => tasks.map_index(2, i => decide(olga, opposed[i], "cleared")))
    expect outcomes.count(outcome => outcome == "cleared") == 1
  })
}

test "a correction that races a decision isn't cleared unseen" with scenarios {
  with_staff((olga, ann) => {
    _ = firm.record_matter(olga, "ip", "Zenith")
    intake = firm.open_intake(ann, "Acme", "Rival")
    firm.finish_interview(ann, intake)
    worked = simulate(only: [], () => tasks.map_index(2, i => {
      if i == 0 { return decide(olga, intake, "cleared") == "cleared" }
      answer(ann, intake, former_names("Rival", ["Zenith"])).status() == 200
    }))

    expect worked[0] != worked[1]
  })
}

// This runs many times, with a crash, a power loss or a full disk at each write in turn.
test "whatever fails, a clearance and its matter are saved together" with scenarios {
  with_staff((olga, ann) => {
    intake = firm.open_intake(ann, "Acme", "Rival")
    firm.finish_interview(ann, intake)
    reply = simulate(() => olga.post("{intake}/decision", `{"outcome":"cleared"}`))

    is_cleared = ann.get(intake).text_at("status") == "cleared"
    expect is_cleared or reply.end is not :status(200)
    expect ann.get("/matters").int_at("items.size") == if is_cleared { 1 } else { 0 }
  })
}

// One team, with a matter and an intake. The next two tests find each route by themselves.
fn set_up_team(name: Str) -> Customer {
  (admin, officer) = (firm.admin(), firm.officer("{name}-officer"))
  (lawyer, spare) = (firm.lawyer(name, name), firm.hire("{name}-spare", firm.lawyer_post(name)))
  matter = firm.record_matter(officer, name, "{name} Mills")
  listed = register.Role.all.map(role => {
    register.Party { name: "{name} Mills", role, former_names: ["{name} Works"] }
  })

  amended = json.object().put("title", "Advice to {name}").put("team", name).put("parties", listed)
  _ = officer.put(matter, amended.put("revision", 1).finish())

  intake = firm.open_intake(lawyer, "{name} Mills", "{name} Foundry")
  firm.set_parties(lawyer, intake, [saying.client("{name} Mills"), saying.opponent("{name} Forge")])
  _ = answer(lawyer, intake, owners("{name} Mills", [("{name} Mills", "10%")]))
  firm.finish_interview(lawyer, intake)
  _ = review(officer, intake, first_match(officer, intake), "no_conflict")

  declined = firm.open_intake(lawyer, "{name} Bakery", "{name} Dairy")
  _ = officer.post("{declined}/decision", `{"outcome":"declined","message":"We can't act."}`)

  Customer {
    people: [lawyer],
    staff: [officer, admin],
    staff_only: [
      "/staff/*",
      "POST PUT /matters/*",
      "/intakes/:id/matches",
      "/intakes/:id/reviews",
      "/intakes/:id/decision",
    ],
    refused: [
      (admin, "/intakes/*"),
      (admin, "/matters/*"),
      (officer, "/staff/*"),
      (officer, "POST /intakes"),
      (officer, "/intakes/:id/parties"),
      (officer, "/intakes/:id/answers"),
    ],
    leavers: [(spare.client, admin.new_request("DELETE", "/staff/{spare.id}", ""))],
  }
}

test "each route keeps teams apart" with scenarios {
  set_time_limit(5m)
  access_test.run(with_server, set_up_team)
}

test "no sequence of requests breaks a rule" (seed: request_search.Seed) with scenarios {
  set_time_limit(5m)
  request_search.run(with_server, seed, set_up_team)
}
