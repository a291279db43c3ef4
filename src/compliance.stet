// The compliance officer's routes for an intake.
import error
import json { Json }
import server/http { Request, SignedIn }
import server/verbs { Verbs }
import ./access
import ./match_views { MatchView }
import ./paging { PageSize }
import ./paths { Paths }
import ./screening { Screening }
import ./state { database, State }

pub fn add_routes(edit router: http.Router<Text>) {
  // These compare a map with the whole register. That's a read, so writers don't wait for it.
  router.with(http.Options { cpu: 30s, time_limit: 60s }, group => {
    group.read("GET /intakes/:id/matches", list_matches)
  })
}

fn screen(state: State, user_id: Str, intake_id: Str) -> Screening {
  officer = access.officer(state, user_id)
  intake = error.found(state.docket.get(access.viewer(state, user_id), intake_id))
  screening.screen(officer, state.register, intake_id, intake.interview.map)
}

data WantedMatches is http.Query { from: Text = "", limit: PageSize = 50 }
data Matches is Json { total: Int, items: List<MatchView>, next: Text? }

// A page ends early once it has about this many names.
const max_page_weight = 20_000

fn list_matches(
  caller: SignedIn<Text>,
  request: Request,
  id: Str,
  wanted: WantedMatches,
) -> Matches {
  database.read(request, state => {
    officer = access.officer(state, caller.id)
    found = screen(state, caller.id, id)
    left = found.matches.filter(each => each.id > wanted.from).sorted_by(each => each.id[..])

    paths = Paths(found.map)
    var items = List<MatchView>(), weight = 0
    for each in left.first_items(wanted.limit) {
      item =
        match_views.view(found.map, paths, each, state.register.listed(officer, each.matter_id))
      weight += item.weight()
      items.push(item)
      if weight > max_page_weight { break }
    }

    next = if items.size < left.size { items.last()?.id } else { none }
    Matches { total: found.matches.size, next, items }
  })
}
