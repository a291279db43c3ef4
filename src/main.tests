// These tests run the real server on a simulated network, disk and clock.
import tasks
import server/scenarios
import ./firm { enter }

fn with_server(scene: fn()) { scenarios.run(main, settings: firm.admin_settings, scene) }

test "only an administrator gives out posts, and can't take one" with scenarios {
  with_server(() => {
    (admin, ann) = (enter("/login", "root"), enter("/join", "ann"))
    officer = `{"role":"officer"}`
    expect ann.client.put("/staff/{ann.id}", officer).status() == 403
    expect admin.client.put("/staff/{admin.id}", officer).status() == 409
    expect admin.client.put("/staff/nobody", officer).status() == 404
    expect admin.client.put("/staff/{ann.id}", `{"role":"lawyer","team":"Tax "}`).status() == 400
    expect admin.client.put("/staff/{ann.id}", officer).status() == 204
  })
}

test "a post shows in the list of staff until it's taken away" with scenarios {
  with_server(() => {
    (admin, ann) = (enter("/login", "root").client, enter("/join", "ann"))
    expect admin.put("/staff/{ann.id}", `{"role":"lawyer"}`).status() == 400
    expect admin.put("/staff/{ann.id}", `{"role":"lawyer","team":"tax"}`).status() == 204
    expect ann.client.get("/me").text_at("team") == "tax"
    expect ann.client.get("/staff").status() == 403

    first = admin.get("/staff?limit=1")
    second = admin.get("/staff?limit=1&from={first.text_at("next")}")
    expect first.contains("tax") != second.contains("tax")

    expect admin.delete("/staff/{ann.id}").status() == 204
    expect not ann.client.get("/me").contains("lawyer")
  })
}

test "a matter is for its own team and the officers" with scenarios {
  with_server(() => {
    (olga, ann, bo) = (firm.officer("olga"), firm.lawyer("ann", "tax"), firm.lawyer("bo", "ip"))
    matter = firm.record_matter(olga, "tax", "Acme")
    for reader in [olga, ann] {
      expect reader.get(matter).text_at("parties.0.name") == "Acme"
      expect reader.get("/matters").int_at("items.size") == 1
    }

    expect bo.get(matter).status() == 404
    expect bo.get("/matters").int_at("items.size") == 0
    expect firm.admin().get(matter).status() == 403
    expect ann.post("/matters", firm.matter_for("tax", "Zenith").finish()).status() == 403
  })
}

test "an amendment can't overwrite one that its officer hasn't read" with scenarios {
  with_server(() => {
    olga = firm.officer("olga")
    matter = firm.record_matter(olga, "tax", "Acme")
    amendment = firm.matter_for("tax", "Zenith").put("revision", 1).finish()
    statuses =
      simulate(only: [], () => tasks.map_index(2, _ => olga.put(matter, amendment).status()))
    expect statuses.sorted() == [200, 409]
    expect olga.get(matter).int_at("revision") == 2
  })
}
