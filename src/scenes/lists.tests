// Scenes about the lists' order, filters and pages.
import server/scenarios { TestClient }
import ./firm { decide, finish_interview, open_intake, with_staff }

test "intakes are listed oldest first, and by status" with scenarios {
  with_staff((olga, ann) => {
    clients: List<Str> = ["Acme", "Globex", "Hooli", "Wonka"]
    intakes = clients.map(name => open_intake(ann, name, "Rival of {name}"))
    for intake in intakes[1..3] { finish_interview(ann, intake) }
    expect decide(olga, intakes[2], "cleared") == "cleared"
    expect decide(olga, intakes[3], "declined") == "declined"

    for reader in [ann, olga] {
      expect listed(reader, "") == intakes
      for i, status in ["interviewing", "awaiting_decision", "cleared", "declined"] {
        expect listed(reader, "?status={status}") == [intakes[i]]
      }

      expect reader.get("/intakes?status=open").status() == 400
    }
  })
}

// The paths of the intakes on the list's first page.
fn listed(reader: TestClient, query: Str) -> List<Text> {
  page = reader.get("/intakes{query}")
  List.filled_by(page.int_at("items.size"), i => "/intakes/{page.text_at("items.{i}.id")}")
}

test "a page's limit is from 1 to 200" with scenarios {
  with_staff((olga, ann) => {
    intake = open_intake(ann, "Acme", "Rival")
    lists: List<Text> = ["/intakes", "/matters", "{intake}/matches", "{intake}/reviews"]
    for list in lists {
      expect [0, 1, 200, 201].map(limit => olga.get("{list}?limit={limit}").status())
        == [400, 200, 200, 400]
    }
  })
}
