// Scenes about which names need a review, and which are one entity.
import server/scenarios
import ../saying { owners }
import ./firm { answer, decide, first_match, review, with_server, with_staff }

type Pair = alike(Text, Text) | different(Text, Text)

// Takes an intake against one name to its clearance, in a firm whose one matter is for the other.
// It tries them both ways round.
fn expect_clearance(pair: Pair) {
  (client, opponent) = match pair {
    :alike(a, b) | :different(a, b) => each((a, b), (b, a))
  }

  needs_review = pair is :alike(_, _)
  with_staff((olga, ann) => {
    _ = firm.record_matter(olga, "ip", client)
    intake = firm.open_intake(ann, "Northwind", opponent)
    firm.finish_interview(ann, intake)
    expect olga.get("{intake}/matches").int_at("total") == if needs_review { 1 } else { 0 }
    if needs_review {
      expect decide(olga, intake, "cleared") == "unreviewed"
      _ = review(olga, intake, first_match(olga, intake), "no_conflict")
    }

    expect decide(olga, intake, "cleared") == "cleared"
  })
}

test "a title, a suffix or a remark doesn't let an intake against a client clear" with scenarios {
  expect_clearance(
    each(
      :alike("Jane M. Doe", "Dr. Jane Doe"),
      :alike("John A. Smith", "John Smith Jr."),
      :alike("John A. Smith", "John Smith (b. 1970)"),
      :alike("John Smith (Leeds)", "John Smith (b. 1970)"),
      :alike("Alphabet (Google)", "Google"),
    )
  )
}

test "a foreign legal form doesn't let an intake against a client clear" with scenarios {
  expect_clearance(
    each(
      :alike("Maersk Line", "Maersk A/S"),
      :alike("Nokia Networks", "Nokia Oyj"),
      :alike("Tata Steel", "Tata Pvt. Ltd."),
      :alike("Siemens Energy AG", "Siemens Aktiengesellschaft"),
      :alike("Acme Sp. z o.o.", "Acme s.r.o."),
      :alike("ASA", "ASA Trading"),
    )
  )
}

test "periods between letters don't let an intake against a client clear" with scenarios {
  expect_clearance(
    each(
      :alike("IBM Canada", "I.B.M."),
      :alike("IBM Canada", "I. B. M."),
      :alike("BP America Inc.", "B.P. p.l.c."),
      :alike("John Ewing", "J. R. Ewing"),
    )
  )
}

test "extra words don't let an intake against a client with a short name clear" with scenarios {
  expect_clearance(
    each(
      :alike("H&M", "H & M Hennes & Mauritz"),
      :alike("K+S AG", "K+S Minerals"),
      :alike("X Corp.", "X Payments LLC"),
      :alike("SAS", "SAS Institute Inc."),
      :alike("The Limited", "Limited Brands"),
    )
  )
}

test "a typo in a common word doesn't let an intake against a client clear" with scenarios {
  expect_clearance(
    each(
      :alike("Acme Steel Corporation", "Acme Corporaton"),
      :alike("Acme Holdings Europe", "Acme Holdngs"),
    )
  )
}

test "a hyphen or an ampersand in a word doesn't let an intake against a client clear"
    with scenarios {
  expect_clearance(
    each(
      :alike("Coca-Cola", "Hellenic CocaCola"),
      :alike("Wal-Mart", "Wallmart Stores"),
      :alike("Ban Ki-moon", "Kimoon Ban"),
      :alike("AT&T", "ATT Mobility"),
    )
  )
}

test "an abbreviation doesn't let an intake against a client clear" with scenarios {
  expect_clearance(
    each(
      :alike("American Bar Association", "American Bar Assoc."),
      :alike("Assoc. of Builders", "Builders Association"),
      :alike("Smith Assoc.", "Smith Associates"),
      :alike("Warner Bros.", "WarnerBros"),
      :alike("Acme Mgmt", "Acme Mgt"),
      :alike("Smith Bros", "Smith Bors"),
      :alike("Peter Bross", "Peter Bros"),
      :different("Warner Bros.", "Lehman Bros."),
      :different("Acme Mgmt", "Zenith Mgt"),
    )
  )
}

test "a typo in a word such as Limited doesn't let an intake against a client clear"
    with scenarios {
  expect_clearance(
    each(
      :alike("Acme Trading Ltd", "Acme Limted"),
      :alike("Globex Energy Corp", "Globex Corporaton"),
      :alike("Tyrell Energy Inc", "Tyrell Holdngs"),
      :different("Acme Limted", "Zenith Limted"),
      :different("William Golding", "William Smith"),
      :different("Carl Smith", "John Smith"),
    )
  )
}

test "a word that one name splits doesn't let an intake against a client clear" with scenarios {
  expect_clearance(
    each(
      :alike("Wang Xiaoming", "Xiao Ming Wang"),
      :alike("Kim Min Jun", "Minjun Kim"),
      :alike("Mary Ann Smith", "Smith, Maryann"),
      :alike("Van der Berg, Jan", "Jan Vanderberg"),
      :alike("ATT Mobility", "AT & T"),
      :alike("xAI Labs", "X.AI"),
      :alike("Global Amazoncom", "Amazon.com"),
      :alike("Banque D Or", "D'Or"),
      :different("Wang Xiaoming", "Jian Guo Wang"),
      :different("Kim Min Jun", "Minjun Park"),
      :different("xAI Labs", "Y.AI"),
      :different("H&M", "HM Treasury"),
    )
  )
}

test "names that end in the same legal form need a review only if the rest is alike"
    with scenarios {
  expect_clearance(
    each(
      :alike("Allegro Sp. z o.o.", "Alegro Sp. z o.o."),
      :alike("Cemex S.A. de C.V.", "Cemex Mexico S.A. de C.V."),
      :alike("J. Smith P.C.", "John Smith P.C."),
      :different("Allegro Sp. z o.o.", "Orlen Sp. z o.o."),
      :different("Cemex S.A. de C.V.", "Grupo Bimbo S.A. de C.V."),
      :different("John A. Smith P.C.", "Adams P.C."),
    )
  )
}

test "a name with a letter twice needs a review only if the other has it twice" with scenarios {
  expect_clearance(
    each(
      :alike("J&J", "J & J Snack Foods"),
      :different("J&J", "Mary J. Blige"),
      :different("J&J", "J.P. Morgan"),
    )
  )
}

test "sharing only a title, a remark, a legal form or initials needs no review" with scenarios {
  expect_clearance(
    each(
      :different("Dr. Mary Smith", "Dr. Jane Doe"),
      :different("Mary Jones (b. 1970)", "John Smith (b. 1970)"),
      :different("Carlsberg A/S", "Maersk A/S"),
      :different("John Smith", "J. S."),
    )
  )
}

test "a titled owner matches a client's former name, and both are shown as typed" with scenarios {
  with_staff((olga, ann) => {
    client = `{"name":"Jane Roberts","former_names":["Jane M. Doe"],"role":"client"}`
    _ = olga.post("/matters", `{"title":"Will","team":"ip","parties":[` + client + "]}")
    intake = firm.open_intake(ann, "Acme", "Rival")
    _ = answer(ann, intake, owners("Rival", [("Dr. Jane Doe", "60%")]))

    reply = olga.get("{intake}/matches")
    expect reply.int_at("total") == 1 and reply.text_at("items.0.entity.ties.0.stake") == "3/5"
    expect reply.text_at("items.0.likenesses.0.in_intake") == "Dr. Jane Doe"
    expect reply.text_at("items.0.likenesses.0.in_matter") == "Jane M. Doe"
  })
}

test "the first way that an entity is written doesn't hide a client who is like the second"
    with scenarios {
  (first, second) = each(("JP Morgan", "J.P. Morgan"), ("J.P. Morgan", "JP Morgan"))
  with_staff((olga, ann) => {
    _ = firm.record_matter(olga, "ip", "John Pierpont Morgan")
    intake = firm.open_intake(ann, "Acme", "Rival")
    _ = answer(ann, intake, owners("Acme", [(first, "1%")]))
    _ = answer(ann, intake, owners("Rival", [(second, "90%")]))
    firm.finish_interview(ann, intake)
    expect ann.get(intake).int_at("entities.size") == 3
    expect decide(olga, intake, "cleared") == "unreviewed"
  })
}

test "the way that an answer's subject is written doesn't hide a client" with scenarios {
  with_staff((olga, ann) => {
    _ = firm.record_matter(olga, "ip", "John Pierpont Morgan")
    intake = firm.open_intake(ann, "Acme", "JP Morgan")
    expect answer(ann, intake, owners("J.P. Morgan", [])).status() == 200
    firm.finish_interview(ann, intake)
    expect decide(olga, intake, "cleared") == "unreviewed"
  })
}

test "namesakes with different remarks are two entities" with scenarios {
  with_server(() => {
    ann = firm.lawyer("ann", "tax")
    intake = firm.open_intake(ann, "John Smith (Leeds)", "John Smith (b. 1970)")
    expect ann.get(intake).int_at("entities.size") == 2
  })
}
