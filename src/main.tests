// Tests that try every route. The scenes about each subject are in scenes/.
import json
import server/access_test { Customer }
import server/request_search
import server/scenarios
import ./register
import ./saying { owners }
import ./scenes/firm { answer, first_match, review, with_server }

// One team, with a matter and an intake. The next two tests find each route by themselves.
fn set_up_team(name: Str) -> Customer {
  (admin, officer) = (firm.admin(), firm.officer("{name}-officer"))
  (lawyer, spare) = (firm.lawyer(name, name), firm.hire("{name}-spare", firm.lawyer_post(name)))
  matter = firm.record_matter(officer, name, "{name} Mills")
  listed = register.Role.all.map(role => {
    register.Party { name: "{name} Mills", role, former_names: ["{name} Works"] }
  })

  amended = json.object().put("title", "Advice to {name}").put("team", name).put("parties", listed)
  _ = officer.put(matter, amended.put("revision", 1).finish())

  intake = firm.open_intake(lawyer, "{name} Mills", "{name} Foundry")
  firm.set_parties(lawyer, intake, [saying.client("{name} Mills"), saying.opponent("{name} Forge")])
  _ = answer(lawyer, intake, owners("{name} Mills", [("{name} Mills", "10%")]))
  firm.finish_interview(lawyer, intake)
  _ = review(officer, intake, first_match(officer, intake), "no_conflict")

  declined = firm.open_intake(lawyer, "{name} Bakery", "{name} Dairy")
  _ = officer.post("{declined}/decision", `{"outcome":"declined","message":"We can't act."}`)

  Customer {
    people: [lawyer],
    staff: [officer, admin],
    staff_only: [
      "/staff/*",
      "POST PUT /matters/*",
      "/intakes/:id/matches",
      "/intakes/:id/reviews",
      "/intakes/:id/decision",
    ],
    refused: [
      (admin, "/intakes/*"),
      (admin, "/matters/*"),
      (officer, "/staff/*"),
      (officer, "POST /intakes"),
      (officer, "/intakes/:id/parties"),
      (officer, "/intakes/:id/answers"),
    ],
    leavers: [(spare.client, admin.new_request("DELETE", "/staff/{spare.id}", ""))],
  }
}

test "each route keeps teams apart" with scenarios {
  set_time_limit(5m)
  access_test.run(with_server, set_up_team)
}

test "no sequence of requests breaks a rule" (seed: request_search.Seed) with scenarios {
  set_time_limit(5m)
  request_search.run(with_server, seed, set_up_team)
}
