// Scenes about recording, reading and amending matters.
import tasks
import server/scenarios
import ./firm { with_server, with_two_teams }

test "a matter is for its own team and the officers" with scenarios {
  with_two_teams((olga, ann, bob) => {
    matter = firm.record_matter(olga, "tax", "Acme")
    for reader in [olga, ann] {
      expect reader.get(matter).text_at("parties.0.name") == "Acme"
      expect reader.get("/matters").int_at("items.size") == 1
    }

    expect bob.get(matter).status() == 404
    expect bob.get("/matters").int_at("items.size") == 0
    expect firm.admin().get(matter).status() == 403
    expect ann.post("/matters", firm.matter_for("tax", "Zenith").finish()).status() == 403
  })
}

test "an amendment can't overwrite one that its officer hasn't read" with scenarios {
  with_server(() => {
    olga = firm.officer("olga")
    matter = firm.record_matter(olga, "tax", "Acme")
    amendment = firm.matter_for("tax", "Zenith").put("revision", 1).finish()
    statuses =
      simulate(only: [], () => tasks.map_index(2, _ => olga.put(matter, amendment).status()))
    expect statuses.sorted() == [200, 409]
    expect olga.get(matter).int_at("revision") == 2
  })
}
