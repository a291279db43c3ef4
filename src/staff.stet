// The administrator's routes, which say who is a lawyer and who is a compliance officer.
import error
import json { Json }
import server/http { Request, Response, SignedIn }
import server/members { Member }
import server/verbs { Verbs }
import ./access { Administrator, Post, Team }
import ./paging { Page, Wanted }
import ./state { database }

pub fn add_routes(edit router: http.Router<Text>) {
  router.read("GET /me", show_self)
  router.read("GET /staff", list)
  router.write("PUT /staff/:id", appoint)
  router.write("DELETE /staff/:id", dismiss)
}

type Role = lawyer | officer
data Appointment is Json { role: Role, team: Team? }

fn Appointment.post(self) -> Post {
  match (@role, @team) {
    (:lawyer, some(team)) => :lawyer(team)
    (:officer, none) => :officer
    else => fail error.bad_request("a lawyer needs a team, and an officer has none")
  }
}

fn appoint(caller: Administrator, request: Request, id: Str, appointment: Appointment) -> Response {
  database.write(request, caller.staff, (state, tx) => {
    member = error.found(tx.members.get(id))
    if member.role >= access.admin_role {
      fail error.conflict("an administrator can't hold a post", code: "is_administrator")
    }

    access.permit_changing_post(tx, id)
    state.posts.put(id, appointment.post())
    tx.withhold_stored_responses(id)  // They may show what the old post could see.
    http.empty(204)
  })
}

// The account stays, since decisions name the people who made them.
fn dismiss(caller: Administrator, request: Request, id: Str) -> Response {
  database.write(request, caller.staff, (state, tx) => {
    _ = error.found(state.posts.get(id))
    access.permit_changing_post(tx, id)
    state.posts.remove(id)
    tx.withhold_stored_responses(id)
    http.empty(204)
  })
}

data PersonView is Json { id: Text, name: Text, role: Role?, team: Team? }

fn person_view(member: Member, post: Post?) -> PersonView {
  person = PersonView { id: member.id, name: member.name, role: none, team: none }
  match post {
    some(:lawyer(team)) => PersonView { ..person, role: :lawyer, team }
    some(:officer) => PersonView { ..person, role: :officer }
    none => person
  }
}

fn show_self(caller: SignedIn<Text>) -> PersonView {
  person_view(error.found(database.members().get(caller.id)), database.state().posts.get(caller.id))
}

fn list(_: Administrator, wanted: Wanted) -> Page<PersonView> {
  (people, state) = (database.members().list(wanted.from, wanted.limit), database.state())
  items = people.items.map(member => person_view(member, state.posts.get(member.id)))
  Page { items, next: people.next }
}
