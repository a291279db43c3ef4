// These tests run the real server on a simulated network, disk and clock.
import json
import tasks
import server/access_test { Customer }
import server/request_search
import server/scenarios { TestClient, anonymous, kill, start }
import server/two_worlds
import ./answers { Answer, NamedParty }
import ./scenes/firm {
  answer, decide, enter, first_match, officer_post, review, with_server, with_staff, with_two_teams,
}
import ./register
import ./saying { former_names, owners, subsidiaries }

test "only an administrator gives out posts, and can't take one" with scenarios {
  with_server(() => {
    (admin, ann) = (enter("/login", "root"), enter("/join", "ann"))
    expect ann.client.put("/staff/{ann.id}", officer_post).status() == 403
    expect admin.client.put("/staff/{admin.id}", officer_post).status() == 409
    expect admin.client.put("/staff/nobody", officer_post).status() == 404
    expect admin.client.put("/staff/{ann.id}", `{"role":"lawyer","team":"Tax "}`).status() == 400
    expect admin.client.put("/staff/{ann.id}", officer_post).status() == 204
  })
}

test "a post shows in the list of staff until it's taken away" with scenarios {
  with_server(() => {
    (admin, ann) = (enter("/login", "root").client, enter("/join", "ann"))
    expect admin.put("/staff/{ann.id}", `{"role":"lawyer"}`).status() == 400
    expect admin.put("/staff/{ann.id}", `{"role":"lawyer","team":"tax"}`).status() == 204
    expect ann.client.get("/me").text_at("team") == "tax"
    expect ann.client.get("/staff").status() == 403

    first = admin.get("/staff?limit=1")
    second = admin.get("/staff?limit=1&from={first.text_at("next")}")
    expect first.contains("tax") != second.contains("tax")

    expect admin.delete("/staff/{ann.id}").status() == 204
    expect not ann.client.get("/me").contains("lawyer")
  })
}

test "a matter is for its own team and the officers" with scenarios {
  with_two_teams((olga, ann, bob) => {
    matter = firm.record_matter(olga, "tax", "Acme")
    for reader in [olga, ann] {
      expect reader.get(matter).text_at("parties.0.name") == "Acme"
      expect reader.get("/matters").int_at("items.size") == 1
    }

    expect bob.get(matter).status() == 404
    expect bob.get("/matters").int_at("items.size") == 0
    expect firm.admin().get(matter).status() == 403
    expect ann.post("/matters", firm.matter_for("tax", "Zenith").finish()).status() == 403
  })
}

test "an amendment can't overwrite one that its officer hasn't read" with scenarios {
  with_server(() => {
    olga = firm.officer("olga")
    matter = firm.record_matter(olga, "tax", "Acme")
    amendment = firm.matter_for("tax", "Zenith").put("revision", 1).finish()
    statuses =
      simulate(only: [], () => tasks.map_index(2, _ => olga.put(matter, amendment).status()))
    expect statuses.sorted() == [200, 409]
    expect olga.get(matter).int_at("revision") == 2
  })
}

test "an interview follows a circle of owners, and ends" with scenarios {
  with_server(() => {
    ann = firm.lawyer("ann", "tax")
    intake = firm.open_intake(ann, "Acme", "Rival")
    expect ann.get(intake).text_at("questions.1.text")
      == "Who owns Acme, and what share does each hold?"

    _ = answer(ann, intake, owners("Rival", [("Fund", "20%"), ("Loop", "40%")]))
    _ = answer(ann, intake, owners("Loop", [("Rival", "1/2")]))
    reply = ann.get(intake)
    expect reply.json_at("entities.2.ties.0")
      == `{"side":"opponent","party":"Rival","relation":"owner","stake":"1/4"}`
    expect reply.contains("Who owns Fund")
    expect ann.get("/intakes?status=awaiting_decision").int_at("items.size") == 0

    firm.finish_interview(ann, intake)
    expect ann.get(intake).int_at("answers.size") == 12
    expect ann.get("/intakes?status=awaiting_decision").int_at("items.size") == 1
  })
}

test "an answer that's refused says why, and changes nothing" with scenarios {
  with_server(() => {
    ann = firm.lawyer("ann", "tax")
    intake = firm.open_intake(ann, "Acme", "Rival")
    before = ann.get(intake).body
    expect answer(ann, intake, owners("Acme", [("A", "60%"), ("B", "60%")])).text_at("message")
      == "the shares in Acme would add up to more than 100%"
    expect answer(ann, intake, owners("Stranger", [])).text_at("error") == "not_asked"
    expect firm.send_parties(ann, intake, []).text_at("error") == "no_client"

    float = `{"topic":"owners","about":"Acme","stakes":[{"name":"A","share":0.5}]}`
    expect ann.post("{intake}/answers", float).status() == 400
    expect ann.get(intake).body == before
  })
}

test "an answer can't give a holding another share, or list an entity twice" with scenarios {
  with_server(() => {
    ann = firm.lawyer("ann", "tax")
    intake = firm.open_intake(ann, "Acme", "Rival")
    _ = answer(ann, intake, owners("Acme", [("Parent", "60%")]))
    before = ann.get(intake).body

    other_share = answer(ann, intake, subsidiaries("Parent", [("Acme", "61%")]))
    expect other_share.status() == 409 and other_share.text_at("error") == "contradiction"
    expect other_share.text_at("message") == "another answer gives Parent a different share of Acme"

    twice = answer(ann, intake, subsidiaries("Parent", [("Child", "10%"), ("CHILD", "10%")]))
    expect twice.status() == 400 and twice.text_at("error") == "named_twice"
    expect twice.text_at("message") == "CHILD is in the list twice"

    expect ann.get(intake).body == before
    expect answer(ann, intake, subsidiaries("Parent", [("Acme", "3/5")])).status() == 200
  })
}

test "an owner that a correction has cut off doesn't keep its shares" with scenarios {
  with_server(() => {
    ann = firm.lawyer("ann", "tax")
    intake = firm.open_intake(ann, "Acme", "Rival")
    for parent in ["Prent", "Parent"] {
      expect answer(ann, intake, owners("Rival", [(parent, "1")])).status() == 200
      expect answer(ann, intake, subsidiaries(parent, [("Sister", "1")])).status() == 200
    }

    // Its answer counts again if it returns.
    both = owners("Rival", [("Prent", "1/2"), ("Parent", "1/2")])
    expect answer(ann, intake, both).text_at("error") == "over_owned"
  })
}

test "an intake belongs to its team, and a lawyer who moves loses it" with scenarios {
  with_server(() => {
    (olga, ann) = (firm.officer("olga"), firm.hire("ann", firm.lawyer_post("tax")))
    intake = firm.open_intake(ann.client, "Acme", "Rival")
    expect olga.get(intake).status() == 200 and olga.get("/intakes").int_at("items.size") == 1
    expect answer(olga, intake, owners("Acme", [])).status() == 403

    _ = firm.admin().put("/staff/{ann.id}", firm.lawyer_post("ip"))
    expect ann.client.get(intake).status() == 404
    expect ann.client.get("/intakes").int_at("items.size") == 0
    expect answer(ann.client, intake, owners("Acme", [])).status() == 404
  })
}

test "repeating a write doesn't show its reply to a lawyer who has moved or left" with scenarios {
  has_left = each(false, true)
  with_server(() => {
    (admin, ann) = (firm.admin(), firm.hire("ann", firm.lawyer_post("tax")))
    intake = firm.open_intake(ann.client, "Acme", "Rival")
    repeating = ann.client.with_header("idempotency-key", "first-answer")
    expect answer(repeating, intake, owners("Acme", [])).contains("Who owns Rival")

    post = "/staff/{ann.id}"
    _ = if has_left { admin.delete(post) } else { admin.put(post, firm.lawyer_post("ip")) }
    expect not answer(repeating, intake, owners("Acme", [])).contains("Rival")
  })
}

test "colleagues who answer at the same time lose nothing" with scenarios {
  with_server(() => {
    team = [firm.lawyer("ann", "tax"), firm.lawyer("bo", "tax")]
    intake = firm.open_intake(team[0], "Acme", "Rival")
    given = [former_names("Acme", ["Apex"]), subsidiaries("Rival", [("Child", "1")])]
    _ = simulate(only: [], () => tasks.map_index(2, i => answer(team[i], intake, given[i])))
    expect team[0].get(intake).int_at("answers.size") == 2
  })
}

test "an intake keeps the threshold that it was opened with" with scenarios {
  with_server(() => {
    ann = firm.lawyer("ann", "tax")
    earlier = firm.open_intake(ann, "Acme", "Rival")
    kill()
    start(["SIGNIFICANT_STAKE=10%"])
    later = firm.open_intake(ann, "Acme", "Rival")
    expect ann.get(earlier).text_at("threshold") == "1/4"
    expect not answer(ann, earlier, owners("Acme", [("Fund", "10%")])).contains("Fund")
    expect answer(ann, later, owners("Acme", [("Fund", "10%")])).contains("Fund")
  })
}

test "an officer sees a match grow out of the answers, with its path" with scenarios {
  with_staff((olga, ann) => {
    _ = firm.record_matter(olga, "ip", "Nordwind Shipping GmbH")
    intake = firm.open_intake(ann, "Acme", "Rival")
    _ = answer(ann, intake, owners("Rival", [("Parent", "2/3")]))
    _ = answer(ann, intake, subsidiaries("Parent", [("Boreas", "50%")]))
    expect olga.get("{intake}/matches").int_at("total") == 0

    _ = answer(ann, intake, former_names("Boreas", ["Nordwynd Shipping Ltd."]))
    reply = olga.get("{intake}/matches")
    expect reply.int_at("total") == 1 and reply.json_at("items.0.is_adverse") == "true"
    expect reply.text_at("items.0.matter.team") == "ip"
    expect reply.text_at("items.0.likenesses.0.in_intake") == "Nordwynd Shipping Ltd."
    expect reply.text_at("items.0.entity.ties.0.stake") == "1/3"
    expect reply.json_at("items.0.paths.0.steps")
      == `[{"owner":"Parent","company":"Rival","share":"2/3"},{"owner":"Parent","company":"Boreas","share":"1/2"}]`
    expect ann.get("{intake}/matches").status() == 403
  })
}

test "an owner who's too small to follow is still compared, and matches come in pages"
    with scenarios {
  with_staff((olga, ann) => {
    for _ in 0..3 { _ = firm.record_matter(olga, "ip", "Tiny Fund") }
    intake = firm.open_intake(ann, "Acme", "Rival")
    _ = answer(ann, intake, owners("Acme", [("Tiny Fund", "0.1%")]))

    first = olga.get("{intake}/matches?limit=2")
    second = olga.get("{intake}/matches?limit=2&from={first.text_at("next")}")
    expect first.int_at("items.size") == 2 and first.json_at("items.0.is_adverse") == "false"
    expect second.int_at("items.size") == 1 and not second.contains(`"next"`)
    expect not first.contains(second.text_at("items.0.id"))
  })
}

test "a review lasts only as long as what the officer saw" with scenarios {
  with_staff((olga, ann) => {
    matter = firm.record_matter(olga, "ip", "Fund")
    intake = firm.open_intake(ann, "Acme", "Rival")
    _ = answer(ann, intake, owners("Acme", [("Fund", "50%")]))
    seen = first_match(olga, intake)
    expect review(ann, intake, seen, "no_conflict").status() == 403
    expect review(olga, intake, seen, "no_conflict").status() == 204

    _ = answer(ann, intake, former_names("Rival", ["Unrelated"]))
    expect olga.get("{intake}/matches").text_at("items.0.review.verdict") == "no_conflict"
    expect olga.get("{intake}/matches?unreviewed=true").int_at("items.size") == 0

    // The fund turns out to own the opponent too.
    _ = answer(ann, intake, owners("Rival", [("Fund", "1")]))
    expect review(olga, intake, seen, "no_conflict").status() == 409
    expect review(olga, intake, first_match(olga, intake), "waived").status() == 204

    _ = olga.put(matter, firm.matter_for("tax", "Fund").put("revision", 1).finish())
    expect olga.get("{intake}/matches").int_at("unreviewed") == 1
    expect olga.get("{intake}/reviews").int_at("items.size") == 2
    expect ann.get("{intake}/reviews").status() == 403
  })
}

test "a review lapses if only the entity's names, its stake or its path change" with scenarios {
  // The fund's strongest chain to Acme is through Left, and a weaker one is through Right.
  corrections: List<Answer> = each(
    [former_names("Fund", ["Trust"])],
    [owners("Right", [("Fund", "2/10")])],
    [owners("Left", [("Fund", "1/10")]), owners("Right", [("Fund", "9/10")])],
  )

  with_staff((olga, ann) => {
    _ = firm.record_matter(olga, "ip", "Fund")
    intake = firm.open_intake(ann, "Acme", "Rival")
    _ = answer(ann, intake, owners("Acme", [("Left", "1/2"), ("Right", "1/2")]))
    _ = answer(ann, intake, owners("Left", [("Fund", "9/10")]))
    _ = answer(ann, intake, owners("Right", [("Fund", "1/10")]))
    firm.finish_interview(ann, intake)
    _ = review(olga, intake, first_match(olga, intake), "no_conflict")
    expect olga.get("{intake}/matches").int_at("unreviewed") == 0

    for correction in corrections { expect answer(ann, intake, correction).status() == 200 }
    expect decide(olga, intake, "cleared") == "unreviewed"
  })
}

test "an intake clears only once it's finished and every match is settled" with scenarios {
  with_staff((olga, ann) => {
    _ = firm.record_matter(olga, "ip", "Rival Inc")
    intake = firm.open_intake(ann, "Acme", "Rival")
    expect decide(olga, intake, "cleared") == "unanswered"

    firm.finish_interview(ann, intake)
    expect decide(ann, intake, "cleared") == "officers_only"
    expect decide(olga, intake, "cleared") == "unreviewed"

    found = first_match(olga, intake)
    _ = review(olga, intake, found, "conflict")
    expect decide(olga, intake, "cleared") == "conflict"

    // A matter that arrives after the review counts too.
    _ = review(olga, intake, found, "waived", withdraws: true)
    _ = firm.record_matter(olga, "ip", "Rivall")
    expect decide(olga, intake, "cleared") == "unreviewed"

    _ = review(olga, intake, first_match(olga, intake), "no_conflict")
    expect ann.get(intake).text_at("status") == "awaiting_decision"
    expect decide(olga, intake, "cleared") == "cleared"
    expect ann.get(intake).text_at("status") == "cleared"
    expect olga.get("{intake}/matches").int_at("unreviewed") == 0
    expect review(olga, intake, found, "conflict").text_at("error") == "decided"
  })
}

// Takes an intake against `opponent` to its clearance, in a firm whose one matter is for `client`.
fn expect_clearance(client: Str, opponent: Str, needs_review: Bool) {
  with_staff((olga, ann) => {
    _ = firm.record_matter(olga, "ip", client)
    intake = firm.open_intake(ann, "Northwind", opponent)
    firm.finish_interview(ann, intake)
    expect olga.get("{intake}/matches").int_at("total") == if needs_review { 1 } else { 0 }
    if needs_review {
      expect decide(olga, intake, "cleared") == "unreviewed"
      _ = review(olga, intake, first_match(olga, intake), "no_conflict")
    }

    expect decide(olga, intake, "cleared") == "cleared"
  })
}

test "a title, a suffix or a remark doesn't let an intake against a client clear" with scenarios {
  (a, b) = each(
    ("Jane M. Doe", "Dr. Jane Doe"),
    ("John A. Smith", "John Smith Jr."),
    ("John A. Smith", "John Smith (b. 1970)"),
    ("John Smith (Leeds)", "John Smith (b. 1970)"),
    ("Alphabet (Google)", "Google"),
  )

  (client, opponent) = each((a, b), (b, a))
  expect_clearance(client, opponent, needs_review: true)
}

test "a foreign legal form doesn't let an intake against a client clear" with scenarios {
  (a, b) = each(
    ("Maersk Line", "Maersk A/S"),
    ("Nokia Networks", "Nokia Oyj"),
    ("Tata Steel", "Tata Pvt. Ltd."),
    ("Siemens Energy AG", "Siemens Aktiengesellschaft"),
    ("Acme Sp. z o.o.", "Acme s.r.o."),
    ("ASA", "ASA Trading"),
  )

  (client, opponent) = each((a, b), (b, a))
  expect_clearance(client, opponent, needs_review: true)
}

test "periods between letters don't let an intake against a client clear" with scenarios {
  (a, b) = each(
    ("IBM Canada", "I.B.M."),
    ("IBM Canada", "I. B. M."),
    ("BP America Inc.", "B.P. p.l.c."),
    ("John Ewing", "J. R. Ewing"),
  )

  (client, opponent) = each((a, b), (b, a))
  expect_clearance(client, opponent, needs_review: true)
}

test "extra words don't let an intake against a client with a short name clear" with scenarios {
  (a, b) = each(
    ("H&M", "H & M Hennes & Mauritz"),
    ("K+S AG", "K+S Minerals"),
    ("X Corp.", "X Payments LLC"),
    ("SAS", "SAS Institute Inc."),
    ("The Limited", "Limited Brands"),
  )

  (client, opponent) = each((a, b), (b, a))
  expect_clearance(client, opponent, needs_review: true)
}

test "a typo in a common word doesn't let an intake against a client clear" with scenarios {
  (a, b) =
    each(("Acme Steel Corporation", "Acme Corporaton"), ("Acme Holdings Europe", "Acme Holdngs"))
  (client, opponent) = each((a, b), (b, a))
  expect_clearance(client, opponent, needs_review: true)
}

test "a hyphen or an ampersand in a word doesn't let an intake against a client clear"
    with scenarios {
  (a, b) = each(
    ("Coca-Cola", "Hellenic CocaCola"),
    ("Wal-Mart", "Wallmart Stores"),
    ("Ban Ki-moon", "Kimoon Ban"),
    ("AT&T", "ATT Mobility"),
  )

  (client, opponent) = each((a, b), (b, a))
  expect_clearance(client, opponent, needs_review: true)
}

test "an abbreviation doesn't let an intake against a client clear" with scenarios {
  (a, b, needs_review) = each(
    ("American Bar Association", "American Bar Assoc.", true),
    ("Assoc. of Builders", "Builders Association", true),
    ("Smith Assoc.", "Smith Associates", true),
    ("Warner Bros.", "WarnerBros", true),
    ("Acme Mgmt", "Acme Mgt", true),
    ("Smith Bros", "Smith Bors", true),
    ("Peter Bross", "Peter Bros", true),
    ("Warner Bros.", "Lehman Bros.", false),
    ("Acme Mgmt", "Zenith Mgt", false),
  )

  (client, opponent) = each((a, b), (b, a))
  expect_clearance(client, opponent, needs_review)
}

test "a typo in a word such as Limited doesn't let an intake against a client clear"
    with scenarios {
  (a, b, needs_review) = each(
    ("Acme Trading Ltd", "Acme Limted", true),
    ("Globex Energy Corp", "Globex Corporaton", true),
    ("Tyrell Energy Inc", "Tyrell Holdngs", true),
    ("Acme Limted", "Zenith Limted", false),
    ("William Golding", "William Smith", false),
    ("Carl Smith", "John Smith", false),
  )

  (client, opponent) = each((a, b), (b, a))
  expect_clearance(client, opponent, needs_review)
}

test "a word that one name splits doesn't let an intake against a client clear" with scenarios {
  (a, b, needs_review) = each(
    ("Wang Xiaoming", "Xiao Ming Wang", true),
    ("Kim Min Jun", "Minjun Kim", true),
    ("Mary Ann Smith", "Smith, Maryann", true),
    ("Van der Berg, Jan", "Jan Vanderberg", true),
    ("ATT Mobility", "AT & T", true),
    ("xAI Labs", "X.AI", true),
    ("Global Amazoncom", "Amazon.com", true),
    ("Banque D Or", "D'Or", true),
    ("Wang Xiaoming", "Jian Guo Wang", false),
    ("Kim Min Jun", "Minjun Park", false),
    ("xAI Labs", "Y.AI", false),
    ("H&M", "HM Treasury", false),
  )

  (client, opponent) = each((a, b), (b, a))
  expect_clearance(client, opponent, needs_review)
}

test "names that end in the same legal form need a review only if the rest is alike"
    with scenarios {
  (a, b, needs_review) = each(
    ("Allegro Sp. z o.o.", "Alegro Sp. z o.o.", true),
    ("Cemex S.A. de C.V.", "Cemex Mexico S.A. de C.V.", true),
    ("J. Smith P.C.", "John Smith P.C.", true),
    ("Allegro Sp. z o.o.", "Orlen Sp. z o.o.", false),
    ("Cemex S.A. de C.V.", "Grupo Bimbo S.A. de C.V.", false),
    ("John A. Smith P.C.", "Adams P.C.", false),
  )

  (client, opponent) = each((a, b), (b, a))
  expect_clearance(client, opponent, needs_review)
}

test "a name with a letter twice needs a review only if the other has it twice" with scenarios {
  (a, b, needs_review) = each(
    ("J&J", "J & J Snack Foods", true),
    ("J&J", "Mary J. Blige", false),
    ("J&J", "J.P. Morgan", false),
  )

  (client, opponent) = each((a, b), (b, a))
  expect_clearance(client, opponent, needs_review)
}

test "sharing only a title, a remark, a legal form or initials needs no review" with scenarios {
  (a, b) = each(
    ("Dr. Mary Smith", "Dr. Jane Doe"),
    ("Mary Jones (b. 1970)", "John Smith (b. 1970)"),
    ("Carlsberg A/S", "Maersk A/S"),
    ("John Smith", "J. S."),
  )

  (client, opponent) = each((a, b), (b, a))
  expect_clearance(client, opponent, needs_review: false)
}

test "a titled owner matches a client's former name, and both are shown as typed" with scenarios {
  with_staff((olga, ann) => {
    client = `{"name":"Jane Roberts","former_names":["Jane M. Doe"],"role":"client"}`
    _ = olga.post("/matters", `{"title":"Will","team":"ip","parties":[` + client + "]}")
    intake = firm.open_intake(ann, "Acme", "Rival")
    _ = answer(ann, intake, owners("Rival", [("Dr. Jane Doe", "60%")]))

    reply = olga.get("{intake}/matches")
    expect reply.int_at("total") == 1 and reply.text_at("items.0.entity.ties.0.stake") == "3/5"
    expect reply.text_at("items.0.likenesses.0.in_intake") == "Dr. Jane Doe"
    expect reply.text_at("items.0.likenesses.0.in_matter") == "Jane M. Doe"
  })
}

test "the first way that an entity is written doesn't hide a client who is like the second"
    with scenarios {
  (first, second) = each(("JP Morgan", "J.P. Morgan"), ("J.P. Morgan", "JP Morgan"))
  with_staff((olga, ann) => {
    _ = firm.record_matter(olga, "ip", "John Pierpont Morgan")
    intake = firm.open_intake(ann, "Acme", "Rival")
    _ = answer(ann, intake, owners("Acme", [(first, "1%")]))
    _ = answer(ann, intake, owners("Rival", [(second, "90%")]))
    firm.finish_interview(ann, intake)
    expect ann.get(intake).int_at("entities.size") == 3
    expect decide(olga, intake, "cleared") == "unreviewed"
  })
}

test "the way that an answer's subject is written doesn't hide a client" with scenarios {
  with_staff((olga, ann) => {
    _ = firm.record_matter(olga, "ip", "John Pierpont Morgan")
    intake = firm.open_intake(ann, "Acme", "JP Morgan")
    expect answer(ann, intake, owners("J.P. Morgan", [])).status() == 200
    firm.finish_interview(ann, intake)
    expect decide(olga, intake, "cleared") == "unreviewed"
  })
}

test "namesakes with different remarks are two entities" with scenarios {
  with_server(() => {
    ann = firm.lawyer("ann", "tax")
    intake = firm.open_intake(ann, "John Smith (Leeds)", "John Smith (b. 1970)")
    expect ann.get(intake).int_at("entities.size") == 2
  })
}

test "a decision is final, and the lawyer gets only its message" with scenarios {
  with_staff((olga, ann) => {
    _ = firm.record_matter(olga, "ip", "Rival Inc")
    intake = firm.open_intake(ann, "Acme", "Rival")
    _ = review(olga, intake, first_match(olga, intake), "conflict")
    _ = olga.post("{intake}/decision", `{"outcome":"declined","message":"We can't act."}`)

    reply = ann.get(intake)
    expect reply.text_at("decision.message") == "We can't act."
      and reply.int_at("questions.size") == 0
    expect not reply.contains("Rival Inc") and not reply.contains("Asked the partner")
    expect decide(olga, intake, "cleared") == "decided"
    expect answer(ann, intake, owners("Acme", [])).text_at("error") == "decided"
    expect ann.get("/matters").int_at("items.size") == 0
  })
}

test "a cleared intake becomes a matter with its whole map" with scenarios {
  with_staff((olga, ann) => {
    intake = firm.open_intake(ann, "Acme", "Rival")
    _ = answer(ann, intake, owners("Acme", [("Parent", "90%"), ("Tiny", "1%")]))
    _ = answer(ann, intake, subsidiaries("Rival", [("Child", "1")]))
    _ = answer(ann, intake, former_names("Parent", ["Ancestor", "Elder"]))
    firm.finish_interview(ann, intake)
    expect decide(olga, intake, "cleared") == "cleared"

    matter = ann.get(intake.replace("intakes", "matters"))
    expect List.filled_by(5, i => matter.text_at("parties.{i}.role"))
      == ["client", "opponent", "client_affiliate", "other", "opponent_affiliate"]
    expect matter.json_at("parties.2.former_names") == `["Ancestor","Elder"]`

    later = firm.open_intake(firm.lawyer("bo", "ip"), "Zenith", "Elder")
    expect olga.get("{later}/matches").text_at("items.0.likenesses.0.party") == "Parent"
  })
}

test "an owner of both sides becomes the client's affiliate, whom it's adverse to oppose"
    with scenarios {
  with_staff((olga, ann) => {
    intake = firm.open_intake(ann, "Acme", "Rival")
    _ = answer(ann, intake, owners("Acme", [("Fund", "25%")]))
    _ = answer(ann, intake, owners("Rival", [("Fund", "1")]))
    firm.finish_interview(ann, intake)
    expect decide(olga, intake, "cleared") == "cleared"

    against = firm.open_intake(ann, "Zenith", "Fund")
    reply = olga.get("{against}/matches")
    expect reply.text_at("items.0.likenesses.0.role") == "client_affiliate"
    expect reply.json_at("items.0.is_adverse") == "true"

    firm.discard(olga, against)
    on_behalf = firm.open_intake(ann, "Fund", "Zenith")
    expect olga.get("{on_behalf}/matches").json_at("items.0.is_adverse") == "false"
  })
}

test "of two opposed intakes that are cleared at once, only one clears" with scenarios {
  with_two_teams((olga, ann, bob) => {
    opposed = [firm.open_intake(ann, "Acme", "Rival"), firm.open_intake(bob, "Rival", "Acme")]
    firm.finish_interview(ann, opposed[0])
    firm.finish_interview(bob, opposed[1])
    for intake in opposed { _ = firm.review_all(olga, intake, "waived") }
    outcomes =
      simulate(only: [], () => tasks.map_index(2, i => decide(olga, opposed[i], "cleared")))
    expect outcomes.count(outcome => outcome == "cleared") == 1
  })
}

test "a correction that races a decision isn't cleared unseen" with scenarios {
  with_staff((olga, ann) => {
    _ = firm.record_matter(olga, "ip", "Zenith")
    intake = firm.open_intake(ann, "Acme", "Rival")
    firm.finish_interview(ann, intake)
    worked = simulate(only: [], () => tasks.map_index(2, i => {
      if i == 0 { return decide(olga, intake, "cleared") == "cleared" }
      answer(ann, intake, former_names("Rival", ["Zenith"])).status() == 200
    }))

    expect worked[0] != worked[1]
  })
}

// This runs many times, with a crash, a power loss or a full disk at each write in turn.
test "whatever fails, a clearance and its matter are saved together" with scenarios {
  with_staff((olga, ann) => {
    intake = firm.open_intake(ann, "Acme", "Rival")
    firm.finish_interview(ann, intake)
    reply = simulate(() => olga.post("{intake}/decision", `{"outcome":"cleared"}`))

    is_cleared = ann.get(intake).text_at("status") == "cleared"
    expect is_cleared or reply.end is not :status(200)
    expect ann.get("/matters").int_at("items.size") == if is_cleared { 1 } else { 0 }
  })
}

// This runs in two worlds, and the other team's matter is in only one. It fails if Ann is sent
// anything different, in the scene or by any route afterward.
test "a lawyer can't tell that a hidden matter matches her intake" with scenarios {
  two_worlds.run(with_server, worlds => {
    (olga, ann) = (firm.officer("olga"), firm.lawyer("ann", "tax"))
    _ = worlds.secretly(
      owner: olga,
      outsiders: [ann, anonymous()],
      () => olga.post("/matters", firm.matter_for("ip", "Parent").finish()),
    )

    intake = firm.open_intake(ann, "Acme", "Rival")
    _ = answer(ann, intake, owners("Rival", [("Parent", "1/2")]))
    firm.finish_interview(ann, intake)
    worlds.also_get(["/intakes?status=awaiting_decision", "/matters?limit=1"])
  })
}

test "a lawyer can't tell how a match was reviewed" with scenarios {
  two_worlds.run(with_server, worlds => {
    (olga, ann) = (firm.officer("olga"), firm.lawyer("ann", "tax"))
    _ = firm.record_matter(olga, "ip", "Rival")
    intake = firm.open_intake(ann, "Acme", "Rival")
    found = first_match(olga, intake)
    _ = worlds.secretly(
      owner: olga,
      outsiders: [ann],
      () => review(olga, intake, found, "conflict"),
    )
    firm.finish_interview(ann, intake)
  })
}

test "a lawyer can't tell that another team has opened an intake against her client"
    with scenarios {
  two_worlds.run(with_server, worlds => {
    (ann, bo) = (firm.lawyer("ann", "tax"), firm.lawyer("bo", "tax-2"))
    intake = firm.open_intake(ann, "Acme", "Rival")
    parties: List<NamedParty> = [saying.client("Rival"), saying.opponent("Acme")]
    body = json.object().put("title", "Rival v. Acme").put("parties", parties).finish()
    hidden = worlds.secretly(owner: bo, outsiders: [ann], () => bo.post("/intakes", body))

    _ = firm.open_intake(ann, "Acme", "Zenith")
    _ = answer(ann, "/intakes/{hidden.text_at("id")}", owners("Acme", []))
    firm.finish_interview(ann, intake)
    expect count_by_pages(ann, "/intakes") == 2

    matter = firm.matter_for("tax", "Rival")
    _ = ann.post("/matters", matter.finish())
    _ = ann.put("/matters/{hidden.text_at("id")}", matter.put("revision", 1).finish())
  })
}

test "a lawyer's pages of matters say nothing of those between them" with scenarios {
  set_time_limit(120s)
  two_worlds.run(with_server, worlds => {
    (olga, ann) = (firm.officer("olga"), firm.lawyer("ann", "tax"))
    for _ in 0..3 { _ = firm.record_matter(olga, "tax", "Acme") }
    _ = worlds.secretly(owner: olga, outsiders: [ann], () => {
      for team in ["ta", "tax-2", "taxes", "ta", "tax-2"] {
        _ = firm.record_matter(olga, team, "Rival")
      }

      olga.get("/matters")
    })

    expect count_by_pages(ann, "/matters") == 3

    intake = firm.open_intake(ann, "Acme", "Rival")
    _ = answer(ann, intake, owners("Acme", [("Rival", "1/2")]))
    _ = review(ann, intake, "a guess", "waived")
  })
}

// Reads a list an item at a time, so that every cursor is sent and used.
fn count_by_pages(reader: TestClient, path: Str) -> Int {
  var ids = Set<Text>(), cursor = ""
  loop {
    page = reader.get("{path}?limit=1&from={cursor}")
    expect ids.add(page.text_at("items.0.id"))
    if not page.contains(`"next"`) { return ids.size }
    cursor = page.text_at("next")
  }
}

// One team, with a matter and an intake. The next two tests find each route by themselves.
fn set_up_team(name: Str) -> Customer {
  (admin, officer) = (firm.admin(), firm.officer("{name}-officer"))
  (lawyer, spare) = (firm.lawyer(name, name), firm.hire("{name}-spare", firm.lawyer_post(name)))
  matter = firm.record_matter(officer, name, "{name} Mills")
  listed = register.Role.all.map(role => {
    register.Party { name: "{name} Mills", role, former_names: ["{name} Works"] }
  })

  amended = json.object().put("title", "Advice to {name}").put("team", name).put("parties", listed)
  _ = officer.put(matter, amended.put("revision", 1).finish())

  intake = firm.open_intake(lawyer, "{name} Mills", "{name} Foundry")
  firm.set_parties(lawyer, intake, [saying.client("{name} Mills"), saying.opponent("{name} Forge")])
  _ = answer(lawyer, intake, owners("{name} Mills", [("{name} Mills", "10%")]))
  firm.finish_interview(lawyer, intake)
  _ = review(officer, intake, first_match(officer, intake), "no_conflict")

  declined = firm.open_intake(lawyer, "{name} Bakery", "{name} Dairy")
  _ = officer.post("{declined}/decision", `{"outcome":"declined","message":"We can't act."}`)

  Customer {
    people: [lawyer],
    staff: [officer, admin],
    staff_only: [
      "/staff/*",
      "POST PUT /matters/*",
      "/intakes/:id/matches",
      "/intakes/:id/reviews",
      "/intakes/:id/decision",
    ],
    refused: [
      (admin, "/intakes/*"),
      (admin, "/matters/*"),
      (officer, "/staff/*"),
      (officer, "POST /intakes"),
      (officer, "/intakes/:id/parties"),
      (officer, "/intakes/:id/answers"),
    ],
    leavers: [(spare.client, admin.new_request("DELETE", "/staff/{spare.id}", ""))],
  }
}

test "each route keeps teams apart" with scenarios {
  set_time_limit(5m)
  access_test.run(with_server, set_up_team)
}

test "no sequence of requests breaks a rule" (seed: request_search.Seed) with scenarios {
  set_time_limit(5m)
  request_search.run(with_server, seed, set_up_team)
}
