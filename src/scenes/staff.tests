// Scenes about accounts, posts and replacing the administrator.
import server/scenarios { start }
import ./firm { enter, lawyer_post, officer_post, with_server }

fn restart_naming(name: Str) {
  start(["ADMIN_NAME={name}", "ADMIN_PASSWORD={name} password"])
}

test "only an administrator gives out posts, and can't take one" with scenarios {
  with_server(() => {
    (admin, ann) = (enter("/login", "root"), enter("/join", "ann"))
    expect ann.client.put("/staff/{ann.id}", officer_post).status() == 403
    expect admin.client.put("/staff/{admin.id}", officer_post).status() == 409
    expect admin.client.put("/staff/nobody", officer_post).status() == 404
    expect admin.client.put("/staff/{ann.id}", `{"role":"lawyer","team":"Tax "}`).status() == 400
    expect admin.client.put("/staff/{ann.id}", officer_post).status() == 204
  })
}

test "a post shows in the list of staff until it's taken away" with scenarios {
  with_server(() => {
    (admin, ann) = (enter("/login", "root").client, enter("/join", "ann"))
    expect admin.put("/staff/{ann.id}", `{"role":"lawyer"}`).status() == 400
    expect admin.put("/staff/{ann.id}", `{"role":"lawyer","team":"tax"}`).status() == 204
    expect ann.client.get("/me").text_at("team") == "tax"
    expect ann.client.get("/staff").status() == 403

    first = admin.get("/staff?limit=1")
    second = admin.get("/staff?limit=1&from={first.text_at("next")}")
    expect first.contains("tax") != second.contains("tax")

    expect admin.delete("/staff/{ann.id}").status() == 204
    expect not ann.client.get("/me").contains("lawyer")
  })
}

test "a replaced administrator has no powers, and the posts that they gave stay" with scenarios {
  with_server(() => {
    root = firm.admin()
    (olga, ann) = (firm.hire("olga", officer_post), firm.hire("ann", lawyer_post("tax")))

    restart_naming("chief")
    expect root.get("/staff").status() == 403
    expect root.put("/staff/{ann.id}", officer_post).status() == 403
    expect root.delete("/staff/{olga.id}").status() == 403
    expect olga.client.get("/me").text_at("role") == "officer"
    expect ann.client.get("/me").text_at("team") == "tax"

    chief = enter("/login", "chief").client
    expect chief.get("/staff").status() == 200
    expect chief.put("/staff/{ann.id}", lawyer_post("ip")).status() == 204

    for name in ["ann", ""] {
      restart_naming(name)
      for person in [root, chief, ann.client] { expect person.get("/staff").status() == 403 }
      expect ann.client.get(firm.open_intake(ann.client, "Acme", "Rival")).status() == 200
    }

    restart_naming("chief")
    expect chief.get("/staff").status() == 200 and root.get("/staff").status() == 403
  })
}

test "a replaced administrator gets 403 whatever they send, even a repeat" with scenarios {
  with_server(() => {
    post = "/staff/{enter("/join", "olga").id}"
    repeating = firm.admin().with_header("idempotency-key", "olga")
    expect repeating.put(post, officer_post).status() == 204

    restart_naming("chief")
    expect repeating.put(post, officer_post).status() == 403
    root = firm.admin()
    expect root.put(post, "nonsense").status() == 403
    expect root.put("/staff/nobody", officer_post).status() == 403
    expect root.delete("/staff/nobody").status() == 403
  })
}

test "ADMIN_NAME names an account whatever its case, as logging in does" with scenarios {
  with_server(() => {
    restart_naming("ROOT")
    expect firm.admin().get("/staff").status() == 200
  })
}

test "a replaced administrator can still log in, but can't be given a post" with scenarios {
  with_server(() => {
    restart_naming("chief")
    (root, chief) = (enter("/login", "root"), enter("/login", "chief").client)
    expect root.client.get("/me").text_at("name") == "root"

    refused = chief.put("/staff/{root.id}", officer_post)
    expect refused.status() == 409 and refused.text_at("error") == "is_administrator"
  })
}

test "someone who has no post sees no case, and can log out" with scenarios {
  with_server(() => {
    carl = enter("/join", "carl")
    for path in ["/intakes", "/matters"] {
      refused = carl.client.get(path)
      expect refused.status() == 403 and refused.text_at("error") == "no_post"
    }

    expect firm.admin().delete("/staff/{carl.id}").status() == 404
    expect carl.client.post("/logout", "").status() == 204
    expect carl.client.get("/me").status() == 401
  })
}
