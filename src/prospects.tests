// Scenes about other intakes, which count against an intake as matters do.
import server/scenarios { TestClient }
import ./firm { finish_interview, first_match, open_intake, review }
import ./main

// An officer, and two lawyers in different teams.
data Staff { olga: TestClient, ann: TestClient, bob: TestClient }

fn with_staff(scene: fn(Staff)) {
  scenarios.run(main.main, settings: firm.admin_settings, () => {
    (ann, bob) = (firm.lawyer("ann", "tax"), firm.lawyer("bob", "ip"))
    scene(Staff { olga: firm.officer("olga"), ann, bob })
  })
}

test "only a declined intake's decision shows whether it's kept as a prospect" with scenarios {
  (body, shown) = each(
    (`{"outcome":"declined"}`, "true"),
    (`{"outcome":"declined","keep_prospect":false}`, "false"),
    (`{"outcome":"cleared","keep_prospect":false}`, ""),
  )

  with_staff(staff => {
    intake = open_intake(staff.bob, "Fabrikam", "Tailspin")
    finish_interview(staff.bob, intake)
    reply = staff.olga.post("{intake}/decision", body)
    expect staff.bob.get(intake).json_at("decision") == reply.body
    if shown.is_empty() {
      expect not reply.contains("keep_prospect")
    } else {
      expect reply.json_at("keep_prospect") == shown
    }
  })
}

test "a match with a matter says so, and so does its review" with scenarios {
  with_staff(staff => {
    _ = firm.record_matter(staff.olga, "ip", "Globex")
    intake = open_intake(staff.ann, "Acme", "Globex")
    _ = review(staff.olga, intake, first_match(staff.olga, intake), "waived")
    expect staff.olga.get("{intake}/matches").text_at("items.0.source") == "matter"
    expect staff.olga.get("{intake}/reviews").text_at("items.0.source") == "matter"
  })
}
