// The routes for existing matters. Officers keep the register, and a lawyer reads her team's part.
import error
import json { Json }
import server/http { Created, Reply, Request, Response, SignedIn }
import server/verbs { Verbs }
import ./access { Team }
import ./ids
import ./paging { Page, Wanted }
import ./register { Matter, Party, Title }
import ./state { database, State }

pub fn add_routes(edit router: http.Router<Text>) {
  router.read("GET /matters", list)
  router.read("GET /matters/:id", show)
  router.write("POST /matters", create)
  router.write("PUT /matters/:id", amend)
}

// Each handler hands its work to a function of the State, which privacy.stet has a proof about.

data MatterSummary is Json { id: Text, title: Text, team: Text }
data MatterView is Json { id: Text, title: Text, team: Text, parties: List<Party>, revision: Int }

fn view(id: Str, matter: Matter) -> MatterView {
  Matter { title, team, parties, revision } = matter
  MatterView { id, title, team, parties, revision }
}

fn list(caller: SignedIn<Text>, request: Request, wanted: Wanted) -> Response {
  database.read(request, state => reply_to_list(state, caller.id, wanted))
}

pub fn reply_to_list(state: State, user_id: Str, wanted: Wanted) -> Response {
  page = state.register.page(access.viewer(state, user_id), wanted.from, wanted.limit)
  items =
    page.items.map(((id, matter)) => MatterSummary { id, title: matter.title, team: matter.team })
  http.json_of(200, Page { items, next: page.next })
}

fn show(caller: SignedIn<Text>, request: Request, id: Str) -> Response {
  database.read(request, state => reply_to_show(state, caller.id, id))
}

pub fn reply_to_show(state: State, user_id: Str, id: Str) -> Response {
  http.json_of(200, view(id, error.found(state.register.get(access.viewer(state, user_id), id))))
}

pub type Parties = List<Party> where 1 <= it.size <= 10_000
pub data NewMatter is Json { title: Title, team: Team, parties: Parties }

spec fn is_saved(state: State, id: Text, title: Text, team: Text, parties: [Party]) -> Bool {
  state.register.row(id) is some(matter)
    and matter.title == title
    and matter.team == team
    and matter.parties == parties
}

fn create(caller: SignedIn<Text>, request: Request, new: NewMatter) -> Response {
  database.write(request, caller, (state, tx) => {
    reply_to_create(edit state, tx.user_id, ids.new(), new)
  })
}

pub fn reply_to_create(edit state: State, user_id: Str, id: Str, new: NewMatter) -> Response {
  claim succeeds == ((old state).posts.row(user_id) is some(:officer))
  claim if succeeds { is_saved(state, id, new.title, new.team, new.parties) }

  officer = access.officer(state, user_id)
  matter = Matter { title: new.title, team: new.team, parties: new.parties }
  state.register.add(officer, id, matter)
  Created(view(id, matter)).respond()
}

// `revision` is the one that the officer read, so that she can't drop a party that a colleague has
// just added.
pub data Amendment is Json { title: Title, team: Team, parties: Parties, revision: Int }

fn amend(caller: SignedIn<Text>, request: Request, id: Str, amendment: Amendment) -> Response {
  database.write(request, caller, (state, tx) => {
    reply_to_amend(edit state, tx.user_id, id, amendment)
  })
}

pub fn reply_to_amend(edit state: State, user_id: Str, id: Str, amendment: Amendment) -> Response {
  claim succeeds
    == ((old state).posts.row(user_id) is some(:officer)
      and (old state).register.row(id)?.revision == some(amendment.revision))
  claim if succeeds {
    is_saved(state, id, amendment.title, amendment.team, amendment.parties)
  }

  officer = access.officer(state, user_id)
  current = error.found(state.register.get(access.viewer(state, user_id), id))
  Amendment { title, team, parties, revision } = amendment
  if revision != current.revision {
    fail error.conflict("the matter has changed since you read it", code: "changed")
  }

  matter = Matter { title, team, parties, revision: current.revision + 1 }
  state.register.put(officer, id, matter)
  http.json_of(200, view(id, matter))
}
