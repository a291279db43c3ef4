// People and requests that the scenes share.
import json
import server/scenarios { TestClient, anonymous, as_user }

pub const admin_settings: [Str; 2] = ["ADMIN_NAME=root", "ADMIN_PASSWORD=root password"]

pub data Person { id: Text, client: TestClient }

// `path` is /join or /login.
pub fn enter(path: Str, name: Str) -> Person {
  reply = anonymous().post(path, "name={name}&password={name}+password", :form)
  Person { id: reply.text_at("id"), client: as_user(name).with_login(reply) }
}

pub fn admin() -> TestClient { enter("/login", "root").client }

pub fn hire(name: Str, post: Str) -> Person {
  person = enter("/join", name)
  expect admin().put("/staff/{person.id}", post).status() == 204
  person
}

pub fn lawyer_post(team: Str) -> Text {
  json.object().put("role", "lawyer").put("team", team).finish()
}

pub fn lawyer(name: Str, team: Str) -> TestClient { hire(name, lawyer_post(team)).client }
pub fn officer(name: Str) -> TestClient { hire(name, `{"role":"officer"}`).client }

data Party is json.Json { name: Text, role: Text }

pub fn matter_for(team: Str, client: Str) -> json.Writer {
  parties: List<Party> = [Party { name: client, role: "client" }]
  json.object().put("title", "Advice to {client}").put("team", team).put("parties", parties)
}

// Returns the new matter's path.
pub fn record_matter(officer: TestClient, team: Str, client: Str) -> Text {
  "/matters/{officer.post("/matters", matter_for(team, client).finish()).text_at("id")}"
}
