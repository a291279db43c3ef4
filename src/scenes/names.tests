// Scenes about which names need a review, and which are one entity.
import server/scenarios
import ../saying { owners }
import ./firm { answer, decide, first_match, review, with_server, with_staff }

// Takes an intake against `opponent` to its clearance, in a firm whose one matter is for `client`.
fn expect_clearance(client: Str, opponent: Str, needs_review: Bool) {
  with_staff((olga, ann) => {
    _ = firm.record_matter(olga, "ip", client)
    intake = firm.open_intake(ann, "Northwind", opponent)
    firm.finish_interview(ann, intake)
    expect olga.get("{intake}/matches").int_at("total") == if needs_review { 1 } else { 0 }
    if needs_review {
      expect decide(olga, intake, "cleared") == "unreviewed"
      _ = review(olga, intake, first_match(olga, intake), "no_conflict")
    }

    expect decide(olga, intake, "cleared") == "cleared"
  })
}

test "a title, a suffix or a remark doesn't let an intake against a client clear" with scenarios {
  (a, b) = each(
    ("Jane M. Doe", "Dr. Jane Doe"),
    ("John A. Smith", "John Smith Jr."),
    ("John A. Smith", "John Smith (b. 1970)"),
    ("John Smith (Leeds)", "John Smith (b. 1970)"),
    ("Alphabet (Google)", "Google"),
  )

  (client, opponent) = each((a, b), (b, a))
  expect_clearance(client, opponent, needs_review: true)
}

test "a foreign legal form doesn't let an intake against a client clear" with scenarios {
  (a, b) = each(
    ("Maersk Line", "Maersk A/S"),
    ("Nokia Networks", "Nokia Oyj"),
    ("Tata Steel", "Tata Pvt. Ltd."),
    ("Siemens Energy AG", "Siemens Aktiengesellschaft"),
    ("Acme Sp. z o.o.", "Acme s.r.o."),
    ("ASA", "ASA Trading"),
  )

  (client, opponent) = each((a, b), (b, a))
  expect_clearance(client, opponent, needs_review: true)
}

test "periods between letters don't let an intake against a client clear" with scenarios {
  (a, b) = each(
    ("IBM Canada", "I.B.M."),
    ("IBM Canada", "I. B. M."),
    ("BP America Inc.", "B.P. p.l.c."),
    ("John Ewing", "J. R. Ewing"),
  )

  (client, opponent) = each((a, b), (b, a))
  expect_clearance(client, opponent, needs_review: true)
}

test "extra words don't let an intake against a client with a short name clear" with scenarios {
  (a, b) = each(
    ("H&M", "H & M Hennes & Mauritz"),
    ("K+S AG", "K+S Minerals"),
    ("X Corp.", "X Payments LLC"),
    ("SAS", "SAS Institute Inc."),
    ("The Limited", "Limited Brands"),
  )

  (client, opponent) = each((a, b), (b, a))
  expect_clearance(client, opponent, needs_review: true)
}

test "a typo in a common word doesn't let an intake against a client clear" with scenarios {
  (a, b) =
    each(("Acme Steel Corporation", "Acme Corporaton"), ("Acme Holdings Europe", "Acme Holdngs"))
  (client, opponent) = each((a, b), (b, a))
  expect_clearance(client, opponent, needs_review: true)
}

test "a hyphen or an ampersand in a word doesn't let an intake against a client clear"
    with scenarios {
  (a, b) = each(
    ("Coca-Cola", "Hellenic CocaCola"),
    ("Wal-Mart", "Wallmart Stores"),
    ("Ban Ki-moon", "Kimoon Ban"),
    ("AT&T", "ATT Mobility"),
  )

  (client, opponent) = each((a, b), (b, a))
  expect_clearance(client, opponent, needs_review: true)
}

test "an abbreviation doesn't let an intake against a client clear" with scenarios {
  (a, b, needs_review) = each(
    ("American Bar Association", "American Bar Assoc.", true),
    ("Assoc. of Builders", "Builders Association", true),
    ("Smith Assoc.", "Smith Associates", true),
    ("Warner Bros.", "WarnerBros", true),
    ("Acme Mgmt", "Acme Mgt", true),
    ("Smith Bros", "Smith Bors", true),
    ("Peter Bross", "Peter Bros", true),
    ("Warner Bros.", "Lehman Bros.", false),
    ("Acme Mgmt", "Zenith Mgt", false),
  )

  (client, opponent) = each((a, b), (b, a))
  expect_clearance(client, opponent, needs_review)
}

test "a typo in a word such as Limited doesn't let an intake against a client clear"
    with scenarios {
  (a, b, needs_review) = each(
    ("Acme Trading Ltd", "Acme Limted", true),
    ("Globex Energy Corp", "Globex Corporaton", true),
    ("Tyrell Energy Inc", "Tyrell Holdngs", true),
    ("Acme Limted", "Zenith Limted", false),
    ("William Golding", "William Smith", false),
    ("Carl Smith", "John Smith", false),
  )

  (client, opponent) = each((a, b), (b, a))
  expect_clearance(client, opponent, needs_review)
}

test "a word that one name splits doesn't let an intake against a client clear" with scenarios {
  (a, b, needs_review) = each(
    ("Wang Xiaoming", "Xiao Ming Wang", true),
    ("Kim Min Jun", "Minjun Kim", true),
    ("Mary Ann Smith", "Smith, Maryann", true),
    ("Van der Berg, Jan", "Jan Vanderberg", true),
    ("ATT Mobility", "AT & T", true),
    ("xAI Labs", "X.AI", true),
    ("Global Amazoncom", "Amazon.com", true),
    ("Banque D Or", "D'Or", true),
    ("Wang Xiaoming", "Jian Guo Wang", false),
    ("Kim Min Jun", "Minjun Park", false),
    ("xAI Labs", "Y.AI", false),
    ("H&M", "HM Treasury", false),
  )

  (client, opponent) = each((a, b), (b, a))
  expect_clearance(client, opponent, needs_review)
}

test "names that end in the same legal form need a review only if the rest is alike"
    with scenarios {
  (a, b, needs_review) = each(
    ("Allegro Sp. z o.o.", "Alegro Sp. z o.o.", true),
    ("Cemex S.A. de C.V.", "Cemex Mexico S.A. de C.V.", true),
    ("J. Smith P.C.", "John Smith P.C.", true),
    ("Allegro Sp. z o.o.", "Orlen Sp. z o.o.", false),
    ("Cemex S.A. de C.V.", "Grupo Bimbo S.A. de C.V.", false),
    ("John A. Smith P.C.", "Adams P.C.", false),
  )

  (client, opponent) = each((a, b), (b, a))
  expect_clearance(client, opponent, needs_review)
}

test "a name with a letter twice needs a review only if the other has it twice" with scenarios {
  (a, b, needs_review) = each(
    ("J&J", "J & J Snack Foods", true),
    ("J&J", "Mary J. Blige", false),
    ("J&J", "J.P. Morgan", false),
  )

  (client, opponent) = each((a, b), (b, a))
  expect_clearance(client, opponent, needs_review)
}

test "sharing only a title, a remark, a legal form or initials needs no review" with scenarios {
  (a, b) = each(
    ("Dr. Mary Smith", "Dr. Jane Doe"),
    ("Mary Jones (b. 1970)", "John Smith (b. 1970)"),
    ("Carlsberg A/S", "Maersk A/S"),
    ("John Smith", "J. S."),
  )

  (client, opponent) = each((a, b), (b, a))
  expect_clearance(client, opponent, needs_review: false)
}

test "a titled owner matches a client's former name, and both are shown as typed" with scenarios {
  with_staff((olga, ann) => {
    client = `{"name":"Jane Roberts","former_names":["Jane M. Doe"],"role":"client"}`
    _ = olga.post("/matters", `{"title":"Will","team":"ip","parties":[` + client + "]}")
    intake = firm.open_intake(ann, "Acme", "Rival")
    _ = answer(ann, intake, owners("Rival", [("Dr. Jane Doe", "60%")]))

    reply = olga.get("{intake}/matches")
    expect reply.int_at("total") == 1 and reply.text_at("items.0.entity.ties.0.stake") == "3/5"
    expect reply.text_at("items.0.likenesses.0.in_intake") == "Dr. Jane Doe"
    expect reply.text_at("items.0.likenesses.0.in_matter") == "Jane M. Doe"
  })
}

test "the first way that an entity is written doesn't hide a client who is like the second"
    with scenarios {
  (first, second) = each(("JP Morgan", "J.P. Morgan"), ("J.P. Morgan", "JP Morgan"))
  with_staff((olga, ann) => {
    _ = firm.record_matter(olga, "ip", "John Pierpont Morgan")
    intake = firm.open_intake(ann, "Acme", "Rival")
    _ = answer(ann, intake, owners("Acme", [(first, "1%")]))
    _ = answer(ann, intake, owners("Rival", [(second, "90%")]))
    firm.finish_interview(ann, intake)
    expect ann.get(intake).int_at("entities.size") == 3
    expect decide(olga, intake, "cleared") == "unreviewed"
  })
}

test "the way that an answer's subject is written doesn't hide a client" with scenarios {
  with_staff((olga, ann) => {
    _ = firm.record_matter(olga, "ip", "John Pierpont Morgan")
    intake = firm.open_intake(ann, "Acme", "JP Morgan")
    expect answer(ann, intake, owners("J.P. Morgan", [])).status() == 200
    firm.finish_interview(ann, intake)
    expect decide(olga, intake, "cleared") == "unreviewed"
  })
}

test "namesakes with different remarks are two entities" with scenarios {
  with_server(() => {
    ann = firm.lawyer("ann", "tax")
    intake = firm.open_intake(ann, "John Smith (Leeds)", "John Smith (b. 1970)")
    expect ann.get(intake).int_at("entities.size") == 2
  })
}
