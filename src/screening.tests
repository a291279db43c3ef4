import ./fraction { Fraction }
import ./saying { client, opponent }
import ./staffing { olga, staffed }

test "a match has another id under each version of likeness" {
  var state = staffed()
  parties: List<Party> = [Party { name: "Globex", role: :client }]
  state.register.add(olga(), "m", Matter { title: "Advice", team: "ip", parties })

  subject = Subject("i", Interview([client("Acme"), opponent("Globex")], Fraction(1, 4)))
  var ids = Set<Text>()
  for likeness_version in 0..=likeness.likeness_version + 1 {
    found = screen(olga(), state.register, state.docket, Subject { ..subject, likeness_version })
    expect ids.add(found.matches[0].id)
  }
}
