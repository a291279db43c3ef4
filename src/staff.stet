// The administrator's routes, which say who is a lawyer and who is a compliance officer.
import error
import json { Json }
import server/http { Request, Response, Staff }
import server/verbs { Verbs }
import ./access { Post, Team }
import ./state { database }

pub fn add_routes(edit router: http.Router<Text>) { router.write("PUT /staff/:id", appoint) }

type Role = lawyer | officer
data Appointment is Json { role: Role, team: Team? }

fn Appointment.post(self) -> Post {
  match (@role, @team) {
    (:lawyer, some(team)) => :lawyer(team)
    (:officer, none) => :officer
    else => fail error.bad_request("a lawyer needs a team, and an officer has none")
  }
}

fn appoint(caller: Staff<Text>, request: Request, id: Str, appointment: Appointment) -> Response {
  database.write(request, caller, (state, tx) => {
    member = error.found(tx.members.get(id))
    if member.role >= access.admin_role {
      fail error.conflict("an administrator can't hold a post", code: "is_administrator")
    }

    state.posts.put(id, appointment.post())
    tx.withhold_stored_responses(id)  // They may show what the old post could see.
    http.empty(204)
  })
}
