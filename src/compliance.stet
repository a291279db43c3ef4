// The compliance officer's routes for an intake.
import error
import json { Json }
import server/http { Request, Response, SignedIn }
import server/verbs { Verbs }
import ./access
import ./clearing { has_no_open_match, has_no_standing_conflict }
import ./decisions { Obstacle }
import ./docket { Decision, Message, Outcome }
import ./intake_views
import ./likeness
import ./match_views { MatchView }
import ./names { Name }
import ./paging { Page, PageSize }
import ./prospects { Source }
import ./reviews { Note, Review, Verdict }
import ./screening { Connections, Match, Screening, Subject }
import ./state { database, State }

pub fn add_routes(edit router: http.Router<Text>) {
  router.read("GET /intakes/:id/reviews", list_reviews)

  // These compare a map with every matter and prospect. That's a read, so writers don't wait for
  // it.
  router.with(http.Options { cpu: 30s, time_limit: 60s }, group => {
    group.read("GET /intakes/:id/matches", list_matches)
    group.write("POST /intakes/:id/reviews", add_reviews)
    group.write("POST /intakes/:id/decision", decide)
  })
}

// Each handler hands its work to functions of the State, which privacy.stet has a proof about.

fn screen(state: State, user_id: Str, intake_id: Str) -> Screening {
  officer = access.officer(state, user_id)
  intake = access.intake(state, user_id, intake_id)
  var subject = Subject(intake_id, intake.interview)
  if intake.decision is some(decision) { subject.likeness_version = decision.likeness_version }
  screening.screen(officer, state.register, state.docket, subject)
}

pub data WantedMatches is http.Query {
  unreviewed: Bool = false,
  from: Text = "",
  limit: PageSize = 50,
}

data Matches is Json {
  total: Int,
  unreviewed: Int,
  standing_conflicts: Int,
  items: List<MatchView>,
  next: Text?,
}

// A page ends early once it has about this many names.
const max_page_weight = 20_000

fn list_matches(
  caller: SignedIn<Text>,
  request: Request,
  id: Str,
  wanted: WantedMatches,
) -> Response {
  database.read(request, state => reply_to_list_matches(state, caller.id, id, wanted))
}

pub fn reply_to_list_matches(
  state: State,
  user_id: Str,
  id: Str,
  wanted: WantedMatches,
) -> Response {
  officer = access.officer(state, user_id)
  found = screen(state, user_id, id)

  // There may be too many matches to copy, so this lists their positions.
  var left = List<Size>(), unreviewed = 0
  for position, each in found.matches {
    is_reviewed = state.reviews.get(officer, id, each.id) is not none
    if not is_reviewed { unreviewed += 1 }
    if each.id > wanted.from and not (wanted.unreviewed and is_reviewed) { left.push(position) }
  }

  left.sort_by(position => found.matches[position].id[..])

  connections = Connections(found.subject)
  var items = List<MatchView>(), weight = 0
  for position in left.first_items(wanted.limit) {
    each = found.matches[position]
    matter = match each.source {
      :matter => state.register.listed(officer, each.matter_id)
      :pending | :declined =>
        state.docket.prospect(officer, each.matter_id)?.matter else panic("it was just screened")
    }

    item = match_views.view(
      found.subject.map,
      connections,
      each,
      matter,
      state.reviews.get(officer, id, each.id),
    )
    weight += item.weight()
    items.push(item)
    if weight > max_page_weight { break }
  }

  next = if items.size < left.size { items.last()?.id } else { none }
  standing_conflicts = state.reviews.count_standing(officer, id)
  matches = Matches { total: found.matches.size, unreviewed, standing_conflicts, next, items }
  http.json_of(200, matches)
}

// A large client has many matters, so one verdict can cover many matches.
pub type MatchIds = List<Text> where 1 <= it.size <= 1_000

pub data NewReview is Json {
  matches: MatchIds,
  verdict: Verdict,
  note: Note,
  withdraws: Bool = false,
}

// The screening may be stale by the time of the write. A review then counts as if it had come
// just before the match changed.
fn add_reviews(caller: SignedIn<Text>, request: Request, id: Str, new: NewReview) -> Response {
  named = database.read(request, state => named_matches(state, caller.id, id, new))
  database.write(request, caller, (state, tx) => {
    reply_to_add_reviews(edit state, tx.user_id, id, tx.now, new, named)
  })
}

// Each comes with its entity's name.
pub fn named_matches(state: State, user_id: Str, id: Str, new: NewReview) -> List<(Match, Name)> {
  claim if succeeds {
    every (found, _) in result { new.matches.has(found.id) }
  }

  // No match has a source that its other intake hasn't reached yet.
  claim if succeeds {
    every (found, _) in result {
      match found.source {
        :matter => state.register.row(found.matter_id) is not none
        :pending => state.docket.row(found.matter_id) is some(other) and other.decision is none
        :declined => state.docket.row(found.matter_id)?.decision?.outcome is some(:declined)
      }
    }
  }

  (found, wanted) = (screen(state, user_id, id), Set.of(new.matches))
  found.matches
    .filter(each => wanted.has(each.id))
    .map(each => (each, copy found.subject.map.entities[each.entity].name))
}

pub fn reply_to_add_reviews(
  edit state: State,
  user_id: Str,
  id: Str,
  now: Moment,
  new: NewReview,
  named: [(Match, Name)],
) -> Response {
  // Just those matches of this intake get the verdict.
  claim if succeeds {
    every intake_id: Text {
      every match_id: Text {
        if intake_id == id and new.matches.has(match_id) {
          state.reviews.latest(id, match_id)?.verdict == some(new.verdict)
        } else {
          state.reviews.latest(intake_id, match_id)
            == (old state).reviews.latest(intake_id, match_id)
        }
      }
    }
  }

  // A verdict that settles a match has the source that the match was listed with.
  claim if succeeds {
    every match_id in new.matches {
      state.reviews.latest(id, match_id) is some(review) and is_for(review, match_id, named)
    }
  }

  // No conflict ends by accident.
  claim if succeeds and not new.withdraws {
    every match_id: Text {
      if (old state).reviews.stands(id, match_id) { state.reviews.stands(id, match_id) }
    }
  }

  officer = access.officer(state, user_id)
  _ = access.undecided_intake(state, user_id, id)
  var given = Map<Text, Review>(), ends_conflict = false
  for done, match_id in new.matches {
    invariant every each: Text { given.has(each) == new.matches[..done].has(each) }
    invariant every each, review in given {
      review.verdict == new.verdict and review.officer == user_id and is_for(review, each, named)
    }

    invariant ends_conflict
      or new.verdict is :conflict
      or every each in new.matches[..done] { not state.reviews.stands(id, each) }

    listed = named.first_where(((each, _)) => each.id == match_id)
    ended = if new.verdict is :conflict {
      none
    } else {
      state.reviews.standing_conflict(officer, id, match_id)
    }

    if ended is not none { ends_conflict = true }

    (entity, source, matter_id): (Text, Source, Text) = match (listed, ended) {
      (some((each, name)), _) => (name, each.source, each.matter_id)
      (none, some(conflict)) if new.withdraws =>
        (conflict.entity, conflict.source, conflict.matter_id)
      else => fail error.conflict(
        "a match has changed or doesn't exist, so list them again",
        code: "changed",
      )
    }

    given[match_id] = Review {
      entity,
      source,
      matter_id,
      verdict: new.verdict,
      note: new.note,
      officer: officer.id,
      at: now,
      only_withdraws: listed is none,
    }
  }

  if ends_conflict and not new.withdraws {
    fail error.conflict("a conflict stands until it's withdrawn", code: "conflict_stands")
  }

  for match_id, review in given {
    invariant every intake_id: Text {
      every each: Text {
        state.reviews.latest(intake_id, each)
          == if intake_id == id and given.has(each) and not _rest.has(each) {
            given.get(each)
          } else {
            (old state).reviews.latest(intake_id, each)
          }
      }
    }

    state.reviews.add(officer, id, match_id, review)
  }

  http.empty(204)
}

spec fn is_for(review: Review, match_id: Text, named: [(Match, Name)]) -> Bool {
  review.only_withdraws
    or any (found, _) in named { found.id == match_id and found.source == review.source }
}

pub data WantedReviews is http.Query {
  standing: Bool = false,
  from: Text = "",
  limit: PageSize = 50,
}

// This includes the reviews of matches that have since changed or gone.
fn list_reviews(
  caller: SignedIn<Text>,
  request: Request,
  id: Str,
  wanted: WantedReviews,
) -> Response {
  database.read(request, state => reply_to_list_reviews(state, caller.id, id, wanted))
}

pub fn reply_to_list_reviews(
  state: State,
  user_id: Str,
  id: Str,
  wanted: WantedReviews,
) -> Response {
  officer = access.officer(state, user_id)
  _ = access.intake(state, user_id, id)
  page = state.reviews.page(officer, id, wanted.standing, wanted.from, wanted.limit)
  items = page.items.map(match_views.entry_view)
  http.json_of(200, Page { items, next: page.next })
}

pub data NewDecision is Json { outcome: Outcome, message: Message = "", keep_prospect: Bool = true }

fn decide(caller: SignedIn<Text>, request: Request, id: Str, new: NewDecision) -> Response {
  found = database.read(request, state => screening_for(state, caller.id, id, new))
  database.write(request, caller, (state, tx) => {
    reply_to_decide(edit state, tx.user_id, id, tx.now, new, found)
  })
}

pub fn screening_for(state: State, user_id: Str, id: Str, new: NewDecision) -> Screening? {
  match new.outcome {
    :cleared => screen(state, user_id, id)
    :declined => none
  }
}

pub fn reply_to_decide(
  edit state: State,
  user_id: Str,
  id: Str,
  now: Moment,
  new: NewDecision,
  found: Screening?,
) -> Response {
  officer = access.officer(state, user_id)
  decision = Decision {
    outcome: new.outcome,
    message: new.message,
    officer: officer.id,
    at: now,
    likeness_version: likeness.likeness_version,
    keep_prospect: new.keep_prospect,
  }

  decisions.release(edit state, officer, id, decision, found) catch Obstacle(obstacle) {
    fail explain(obstacle)
  }

  http.json_of(200, intake_views.decision_view(decision))
}

// Nothing calls this. It's the two halves of `decide` with no other change between them.
pub fn decide_undisturbed(edit state: State, user_id: Str, id: Str, now: Moment, new: NewDecision) {
  // An officer can always decline an undecided intake, and can clear one that has no obstacle.
  claim succeeds
    == ((old state).posts.row(user_id) is some(:officer)
      and (old state).docket.row(id) is some(intake)
      and intake.decision is none
      and (new.outcome is :declined
        or (intake.interview.is_complete()
          and intake.interview.is_mapped()
          and has_no_standing_conflict(old state, id)
          and has_no_open_match(old state, id, intake))))

  claim if succeeds { state.docket.row(id)?.decision?.outcome == some(new.outcome) }

  found = screening_for(state, user_id, id, new)
  _ = reply_to_decide(edit state, user_id, id, now, new, found)
}

fn explain(obstacle: Obstacle) -> error.Error {
  match obstacle {
    :unanswered => error.conflict("the interview isn't finished", code: "unanswered")
    :outdated_map => error.conflict(
      "the saved map lacks a name, so have the lawyer send any answer again",
      code: "outdated_map",
    )
    :stale => error.conflict(
      "the intake, a matter or a prospect has just changed, so try again",
      code: "changed",
    )
    :unreviewed => error.conflict("a possible match hasn't been reviewed", code: "unreviewed")
    :conflict => error.conflict("a match was found to be a conflict", code: "conflict")
  }
}
