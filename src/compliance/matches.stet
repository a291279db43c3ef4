// The route that lists an intake's matches.
part of compliance

pub data WantedMatches is http.Query {
  unreviewed: Bool = false,
  from: Text = "",
  limit: PageSize = 50,
}

data Matches is Json {
  total: Int,
  unreviewed: Int,
  standing_conflicts: Int,
  items: List<MatchView>,
  next: Text?,
}

// A page ends early once it has about this many names.
const max_page_weight = 20_000

fn list_matches(
  caller: SignedIn<Text>,
  request: Request,
  id: Str,
  wanted: WantedMatches,
) -> Response {
  database.read(request, state => reply_to_list_matches(state, caller.id, id, wanted))
}

pub fn reply_to_list_matches(
  state: State,
  user_id: Str,
  id: Str,
  wanted: WantedMatches,
) -> Response {
  officer = access.officer(state, user_id)
  found = screen(state, user_id, id)

  // There may be too many matches to copy, so this lists their positions.
  var left = List<Size>(), unreviewed = 0
  for position, each in found.matches {
    is_reviewed = state.reviews.latest_unless_bare_withdrawal(officer, id, each.id) is not none
    if not is_reviewed { unreviewed += 1 }
    if each.id > wanted.from and not (wanted.unreviewed and is_reviewed) { left.push(position) }
  }

  left.sort_by(position => found.matches[position].id[..])

  connections = found.subject.connections()
  var items = List<MatchView>(), weight = 0
  for position in left.first_items(wanted.limit) {
    each = found.matches[position]
    matter = match each.source {
      :matter => state.register.listed(officer, each.case_id)
      :pending | :declined =>
        state.docket.prospect(officer, each.case_id)?.matter else panic("it was just screened")
    }

    item = match_views.view(
      found.subject.map,
      connections,
      each,
      matter,
      state.reviews.latest_unless_bare_withdrawal(officer, id, each.id),
    )
    weight += item.weight()
    items.push(item)
    if weight > max_page_weight { break }
  }

  next = if items.size < left.size { items.last()?.id } else { none }
  standing_conflicts = state.reviews.count_standing(officer, id)
  matches = Matches { total: found.matches.size, unreviewed, standing_conflicts, next, items }
  http.json_of(200, matches)
}
