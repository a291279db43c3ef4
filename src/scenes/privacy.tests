// Scenes about what a lawyer mustn't learn of other teams' cases, or of the officers' reviews.
import json
import server/scenarios { TestClient, anonymous }
import server/two_worlds
import ../answers { NamedParty }
import ../saying { owners }
import ./firm { answer, first_match, review, with_server }

test "an intake belongs to its team, and a lawyer who moves loses it" with scenarios {
  with_server(() => {
    (olga, ann) = (firm.officer("olga"), firm.hire("ann", firm.lawyer_post("tax")))
    intake = firm.open_intake(ann.client, "Acme", "Rival")
    expect olga.get(intake).status() == 200 and olga.get("/intakes").int_at("items.size") == 1
    expect answer(olga, intake, owners("Acme", [])).status() == 403

    _ = firm.admin().put("/staff/{ann.id}", firm.lawyer_post("ip"))
    expect ann.client.get(intake).status() == 404
    expect ann.client.get("/intakes").int_at("items.size") == 0
    expect answer(ann.client, intake, owners("Acme", [])).status() == 404
  })
}

test "repeating a write doesn't show its reply to a lawyer who has moved or left" with scenarios {
  has_left = each(false, true)
  with_server(() => {
    (admin, ann) = (firm.admin(), firm.hire("ann", firm.lawyer_post("tax")))
    intake = firm.open_intake(ann.client, "Acme", "Rival")
    repeating = ann.client.with_header("idempotency-key", "first-answer")
    expect answer(repeating, intake, owners("Acme", [])).contains("Who owns Rival")

    post = "/staff/{ann.id}"
    _ = if has_left { admin.delete(post) } else { admin.put(post, firm.lawyer_post("ip")) }
    expect not answer(repeating, intake, owners("Acme", [])).contains("Rival")
  })
}

// This runs in two worlds, and the other team's matter is in only one. It fails if Ann is sent
// anything different, in the scene or by any route afterward.
test "a lawyer can't tell that a hidden matter matches her intake" with scenarios {
  two_worlds.run(with_server, worlds => {
    (olga, ann) = (firm.officer("olga"), firm.lawyer("ann", "tax"))
    _ = worlds.secretly(
      owner: olga,
      outsiders: [ann, anonymous()],
      () => olga.post("/matters", firm.matter_for("ip", "Parent").finish()),
    )

    intake = firm.open_intake(ann, "Acme", "Rival")
    _ = answer(ann, intake, owners("Rival", [("Parent", "1/2")]))
    firm.finish_interview(ann, intake)
    worlds.also_get(["/intakes?status=awaiting_decision", "/matters?limit=1"])
  })
}

test "a lawyer can't tell how a match was reviewed" with scenarios {
  two_worlds.run(with_server, worlds => {
    (olga, ann) = (firm.officer("olga"), firm.lawyer("ann", "tax"))
    _ = firm.record_matter(olga, "ip", "Rival")
    intake = firm.open_intake(ann, "Acme", "Rival")
    found = first_match(olga, intake)
    _ = worlds.secretly(
      owner: olga,
      outsiders: [ann],
      () => review(olga, intake, found, "conflict"),
    )
    firm.finish_interview(ann, intake)
  })
}

test "a lawyer can't tell that another team has opened an intake against her client"
    with scenarios {
  two_worlds.run(with_server, worlds => {
    (ann, bo) = (firm.lawyer("ann", "tax"), firm.lawyer("bo", "tax-2"))
    intake = firm.open_intake(ann, "Acme", "Rival")
    parties: List<NamedParty> = [saying.client("Rival"), saying.opponent("Acme")]
    body = json.object().put("title", "Rival v. Acme").put("parties", parties).finish()
    hidden = worlds.secretly(owner: bo, outsiders: [ann], () => bo.post("/intakes", body))

    _ = firm.open_intake(ann, "Acme", "Zenith")
    _ = answer(ann, "/intakes/{hidden.text_at("id")}", owners("Acme", []))
    firm.finish_interview(ann, intake)
    expect count_by_pages(ann, "/intakes") == 2

    matter = firm.matter_for("tax", "Rival")
    _ = ann.post("/matters", matter.finish())
    _ = ann.put("/matters/{hidden.text_at("id")}", matter.put("revision", 1).finish())
  })
}

test "a lawyer's pages of matters say nothing of those between them" with scenarios {
  set_time_limit(120s)
  two_worlds.run(with_server, worlds => {
    (olga, ann) = (firm.officer("olga"), firm.lawyer("ann", "tax"))
    for _ in 0..3 { _ = firm.record_matter(olga, "tax", "Acme") }
    _ = worlds.secretly(owner: olga, outsiders: [ann], () => {
      for team in ["ta", "tax-2", "taxes", "ta", "tax-2"] {
        _ = firm.record_matter(olga, team, "Rival")
      }

      olga.get("/matters")
    })

    expect count_by_pages(ann, "/matters") == 3

    intake = firm.open_intake(ann, "Acme", "Rival")
    _ = answer(ann, intake, owners("Acme", [("Rival", "1/2")]))
    _ = review(ann, intake, "a guess", "waived")
  })
}

// Reads a list an item at a time, so that every cursor is sent and used.
fn count_by_pages(reader: TestClient, path: Str) -> Int {
  var ids = Set<Text>(), cursor = ""
  loop {
    page = reader.get("{path}?limit=1&from={cursor}")
    expect ids.add(page.text_at("items.0.id"))
    if not page.contains(`"next"`) { return ids.size }
    cursor = page.text_at("next")
  }
}
