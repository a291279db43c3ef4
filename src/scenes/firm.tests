// People and requests that the scenes share.
import json
import server/scenarios { TestClient, Reply, anonymous, as_user }
import ../answers { Answer, NamedParty }
import ../main
import ../saying

// Runs the real server on a simulated network, disk and clock. Its administrator is root.
pub fn with_server(scene: fn()) {
  scenarios.run(main.main, settings: ["ADMIN_NAME=root", "ADMIN_PASSWORD=root password"], scene)
}

// The scene gets Olga, an officer, and Ann, a lawyer in the tax team.
pub fn with_staff(scene: fn(TestClient, TestClient)) {
  with_server(() => scene(officer("olga"), lawyer("ann", "tax")))
}

// It gets Bob too, who is in the ip team.
pub fn with_two_teams(scene: fn(TestClient, TestClient, TestClient)) {
  with_staff((olga, ann) => scene(olga, ann, lawyer("bob", "ip")))
}

pub data Person { id: Text, client: TestClient }

// `path` is /join or /login.
pub fn enter(path: Str, name: Str) -> Person {
  reply = anonymous().post(path, "name={name}&password={name}+password", :form)
  Person { id: reply.text_at("id"), client: as_user(name).with_login(reply) }
}

pub fn admin() -> TestClient { enter("/login", "root").client }

pub fn hire(name: Str, post: Str) -> Person {
  person = enter("/join", name)
  expect admin().put("/staff/{person.id}", post).status() == 204
  person
}

pub fn lawyer_post(team: Str) -> Text {
  json.object().put("role", "lawyer").put("team", team).finish()
}

pub const officer_post = `{"role":"officer"}`

pub fn lawyer(name: Str, team: Str) -> TestClient { hire(name, lawyer_post(team)).client }
pub fn officer(name: Str) -> TestClient { hire(name, officer_post).client }

data Party is json.Json { name: Text, role: Text }

pub fn matter_for(team: Str, client: Str) -> json.Writer {
  parties: List<Party> = [Party { name: client, role: "client" }]
  json.object().put("title", "Advice to {client}").put("team", team).put("parties", parties)
}

// Returns the new matter's path.
pub fn record_matter(officer: TestClient, team: Str, client: Str) -> Text {
  "/matters/{officer.post("/matters", matter_for(team, client).finish()).text_at("id")}"
}

// Returns the new intake's path.
pub fn open_intake(lawyer: TestClient, client: Str, opponent: Str) -> Text {
  parties: List<NamedParty> = [saying.client(client), saying.opponent(opponent)]
  body = json.object().put("title", "{client} v. {opponent}").put("parties", parties).finish()
  "/intakes/{lawyer.post("/intakes", body).text_at("id")}"
}

pub fn send_parties(lawyer: TestClient, intake: Str, parties: List<NamedParty>) -> Reply {
  lawyer.put("{intake}/parties", json.object().put("parties", parties).finish())
}

pub fn set_parties(lawyer: TestClient, intake: Str, parties: List<NamedParty>) {
  expect send_parties(lawyer, intake, parties).status() == 200
}

pub fn answer(lawyer: TestClient, intake: Str, given: Answer) -> Reply {
  lawyer.post("{intake}/answers", json.encode(given))
}

// Answers "none" to every question that's left.
pub fn finish_interview(lawyer: TestClient, intake: Str) {
  var reply = lawyer.get(intake)
  while reply.int_at("questions.size") > 0 {
    about = reply.text_at("questions.0.about")
    reply = answer(lawyer, intake, match reply.text_at("questions.0.topic") {
      "owners" => saying.owners(about, [])
      "subsidiaries" => saying.subsidiaries(about, [])
      else => saying.former_names(about, [])
    })
  }
}

pub fn first_match(officer: TestClient, intake: Str) -> Text {
  officer.get("{intake}/matches?unreviewed=true").text_at("items.0.id")
}

pub fn review(
  officer: TestClient,
  intake: Str,
  match_id: Str,
  verdict: Str,
  withdraws: Bool = false,
) -> Reply {
  ids: List<Text> = [match_id]
  body = json.object().put("matches", ids).put("verdict", verdict).put("note", "Asked the partner.")
  officer.post(
    "{intake}/reviews",
    (if withdraws { body.put("withdraws", true) } else { body }).finish(),
  )
}

// Gives every unreviewed match this verdict, and returns their ids.
pub fn review_all(officer: TestClient, intake: Str, verdict: Str) -> List<Text> {
  page = officer.get("{intake}/matches?unreviewed=true")
  ids = List.filled_by(page.int_at("unreviewed"), i => page.text_at("items.{i}.id"))
  for id in ids { expect review(officer, intake, id, verdict).status() == 204 }
  ids
}

// Returns the outcome, or else the error's code.
pub fn decide(officer: TestClient, intake: Str, outcome: Str) -> Text {
  reply = officer.post("{intake}/decision", json.object().put("outcome", outcome).finish())
  reply.text_at(if reply.status() == 200 { "outcome" } else { "error" })
}

// Declines the intake, and doesn't keep it as a prospect.
pub fn discard(officer: TestClient, intake: Str) {
  body = `{"outcome":"declined","keep_prospect":false}`
  expect officer.post("{intake}/decision", body).status() == 200
}
