// Scenes about the matches that an officer is shown.
import server/scenarios
import ../saying { former_names, owners, subsidiaries }
import ./firm { answer, with_staff }

test "an officer sees a match grow out of the answers, with its path" with scenarios {
  with_staff((olga, ann) => {
    _ = firm.record_matter(olga, "ip", "Nordwind Shipping GmbH")
    intake = firm.open_intake(ann, "Acme", "Rival")
    _ = answer(ann, intake, owners("Rival", [("Parent", "2/3")]))
    _ = answer(ann, intake, subsidiaries("Parent", [("Boreas", "50%")]))
    expect olga.get("{intake}/matches").int_at("total") == 0

    _ = answer(ann, intake, former_names("Boreas", ["Nordwynd Shipping Ltd."]))
    reply = olga.get("{intake}/matches")
    expect reply.int_at("total") == 1 and reply.json_at("items.0.is_adverse") == "true"
    expect reply.text_at("items.0.matter.team") == "ip"
    expect reply.text_at("items.0.likenesses.0.in_intake") == "Nordwynd Shipping Ltd."
    expect reply.text_at("items.0.entity.ties.0.stake") == "1/3"
    expect reply.json_at("items.0.paths.0.steps")
      == `[{"owner":"Parent","company":"Rival","share":"2/3"},{"owner":"Parent","company":"Boreas","share":"1/2"}]`
    expect ann.get("{intake}/matches").status() == 403
  })
}

test "an owner who's too small to follow is still compared, and matches come in pages"
    with scenarios {
  with_staff((olga, ann) => {
    for _ in 0..3 { _ = firm.record_matter(olga, "ip", "Tiny Fund") }
    intake = firm.open_intake(ann, "Acme", "Rival")
    _ = answer(ann, intake, owners("Acme", [("Tiny Fund", "0.1%")]))

    first = olga.get("{intake}/matches?limit=2")
    second = olga.get("{intake}/matches?limit=2&from={first.text_at("next")}")
    expect first.int_at("items.size") == 2 and first.json_at("items.0.is_adverse") == "false"
    expect second.int_at("items.size") == 1 and not second.contains(`"next"`)
    expect not first.contains(second.text_at("items.0.id"))
  })
}
