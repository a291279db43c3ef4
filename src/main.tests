// These tests run the real server on a simulated network, disk and clock.
import server/scenarios { TestClient, anonymous, as_user }

fn with_server(scene: fn()) {
  scenarios.run(main, settings: ["ADMIN_NAME=root", "ADMIN_PASSWORD=root password"], scene)
}

type Person { id: Text, client: TestClient }

fn enter(path: Str, name: Str) -> Person {
  reply = anonymous().post(path, "name={name}&password={name}+password", :form)
  Person { id: reply.text_at("id"), client: as_user(name).with_login(reply) }
}

test "only an administrator gives out posts, and can't take one" with scenarios {
  with_server(() => {
    (admin, ann) = (enter("/login", "root"), enter("/join", "ann"))
    officer = `{"role":"officer"}`
    expect ann.client.put("/staff/{ann.id}", officer).status() == 403
    expect admin.client.put("/staff/{admin.id}", officer).status() == 409
    expect admin.client.put("/staff/nobody", officer).status() == 404
    expect admin.client.put("/staff/{ann.id}", `{"role":"lawyer","team":"Tax "}`).status() == 400
    expect admin.client.put("/staff/{ann.id}", officer).status() == 204
  })
}

test "a post shows in the list of staff until it's taken away" with scenarios {
  with_server(() => {
    (admin, ann) = (enter("/login", "root").client, enter("/join", "ann"))
    expect admin.put("/staff/{ann.id}", `{"role":"lawyer"}`).status() == 400
    expect admin.put("/staff/{ann.id}", `{"role":"lawyer","team":"tax"}`).status() == 204
    expect ann.client.get("/me").text_at("team") == "tax"
    expect ann.client.get("/staff").status() == 403

    first = admin.get("/staff?limit=1")
    second = admin.get("/staff?limit=1&from={first.text_at("next")}")
    expect first.contains("tax") != second.contains("tax")

    expect admin.delete("/staff/{ann.id}").status() == 204
    expect not ann.client.get("/me").contains("lawyer")
  })
}
