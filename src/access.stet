// Who may do what. A post is looked up at each request, so access ends when the post does.
import error
import settings
import server/http { Staff }
import server/saved_state { Tx }
import server/verbs
import ./docket { Intake }
import ./state { State }

// The server library's role for an administrator, who gives people their posts and sees no cases.
pub const admin_role = 1

// The account that ADMIN_NAME names at this start, if there is one. main provides it.
pub data NamedAdministrator { id: Text? }

// A replaced administrator keeps the role, and an ordinary account can be named, so it takes both.
pub fn is_administrator(user_id: Str, role: Int) -> Bool {
  role >= admin_role and settings.Given<NamedAdministrator>.get().id == user_id
}

// A route's caller. Anyone else is refused before their input is read, or a stored reply repeated.
pub check Administrator { pub readonly staff: Staff<Text> }

pub Administrator is verbs.Caller<Text> {
  checks = ["present administrator"]
  fn admit(take by: Staff<Text>, _given: (), edit _tx: verbs.NoDatabase) -> Administrator {
    if not is_administrator(by.id, by.role) { fail error.forbidden() }
    Administrator { staff: by }
  }
}

// One spelling for each team, so that "Tax" and "tax " can't be two teams.
pub type Team = Text where is_team(it), "must be 1 to 60 lower-case letters, digits or hyphens"

fn is_team(name: Str) -> Bool {
  1 <= name.size <= 60 and name.bytes.all(byte => byte is 'a'..='z' | '0'..='9' | '-')
}

// A person has one post at a time, so nobody is a lawyer and an officer at once.
pub type Post = lawyer(Team) | officer

// Someone who has a post. `team` is none for an officer, who sees every team's cases.
pub check Viewer { pub readonly team: Team? }

pub fn viewer(state: State, user_id: Str) -> Viewer {
  claim if succeeds and result.team is none { state.posts.row(user_id) is some(:officer) }
  claim if succeeds and result.team is some(team) {
    state.posts.row(user_id) is some(:lawyer(hers)) and hers == team
  }

  match state.posts.get(user_id) {
    some(:lawyer(team)) => Viewer { team }
    some(:officer) => Viewer { team: none }
    none => fail error.forbidden("ask the administrator for a post", code: "no_post")
  }
}

pub fn Viewer.may_see(self, team: Str) -> Bool {
  if @team is some(hers) { hers == team } else { true }
}

pub check Officer { pub readonly id: Text }

pub fn is_officer(state: State, user_id: Str) -> Bool { state.posts.get(user_id) is some(:officer) }

pub fn officer(state: State, user_id: Str) -> Officer {
  claim succeeds == (state.posts.row(user_id) is some(:officer))

  if not is_officer(state, user_id) {
    fail error.forbidden("only a compliance officer may do that", code: "officers_only")
  }

  Officer { id: user_id }
}

pub check Lawyer { pub readonly team: Team }

pub fn lawyer(state: State, user_id: Str) -> Lawyer {
  some(:lawyer(team)) = state.posts.get(user_id)
    else fail error.forbidden("only a lawyer may do that", code: "lawyers_only")
  Lawyer { team }
}

pub fn permit_changing_post(tx: Tx, member_id: Str) {
  if not is_administrator(tx.user_id, tx.role) or member_id == tx.user_id { fail error.forbidden() }
}

// Another team's intake gets 404, as if it didn't exist.
pub fn intake(state: State, user_id: Str, id: Str) -> Intake {
  error.found(state.docket.get(viewer(state, user_id), id))
}

pub fn undecided_intake(state: State, user_id: Str, id: Str) -> Intake {
  found = intake(state, user_id, id)
  if found.decision is not none {
    fail error.conflict("the intake has been decided", code: "decided")
  }

  found
}
