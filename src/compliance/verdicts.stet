// The routes that record an officer's verdicts, and list them.
part of compliance

// A large client has many matters, so one verdict can cover many matches.
pub type MatchIds = List<Text> where 1 <= it.size <= 1_000

pub data NewReview is Json {
  matches: MatchIds,
  verdict: Verdict,
  note: Note,
  withdraws: Bool = false,
}

// The screening may be stale by the time of the write. A review then counts as if it had come
// just before the match changed.
fn add_reviews(caller: SignedIn<Text>, request: Request, id: Str, new: NewReview) -> Response {
  named = database.read(request, state => named_matches(state, caller.id, id, new))
  database.write(request, caller, (state, tx) => {
    reply_to_add_reviews(edit state, tx.user_id, id, tx.now, new, named)
  })
}

// Each comes with its entity's name.
pub fn named_matches(state: State, user_id: Str, id: Str, new: NewReview) -> List<(Match, Name)> {
  claim if succeeds {
    every (found, _) in result { new.matches.has(found.id) }
  }

  // No match has a source that its other intake hasn't reached yet.
  claim if succeeds {
    every (found, _) in result {
      match found.source {
        :matter => state.register.row(found.case_id) is not none
        :pending => state.docket.row(found.case_id) is some(other) and other.decision is none
        :declined => state.docket.row(found.case_id)?.decision?.outcome is some(:declined)
      }
    }
  }

  (found, wanted) = (screen(state, user_id, id), Set.of(new.matches))
  found.matches
    .filter(each => wanted.has(each.id))
    .map(each => (each, copy found.subject.map.entities[each.entity].name))
}

pub fn reply_to_add_reviews(
  edit state: State,
  user_id: Str,
  id: Str,
  now: Moment,
  new: NewReview,
  named: [(Match, Name)],
) -> Response {
  // Just those matches of this intake get the verdict.
  claim if succeeds {
    every intake_id: Text {
      every match_id: Text {
        if intake_id == id and new.matches.has(match_id) {
          state.reviews.latest(id, match_id)?.verdict == some(new.verdict)
        } else {
          state.reviews.latest(intake_id, match_id)
            == (old state).reviews.latest(intake_id, match_id)
        }
      }
    }
  }

  // A verdict that settles a match has the source that the match was listed with.
  claim if succeeds {
    every match_id in new.matches {
      state.reviews.latest(id, match_id) is some(review) and is_for(review, match_id, named)
    }
  }

  // No conflict ends by accident.
  claim if succeeds and not new.withdraws {
    every match_id: Text {
      if (old state).reviews.stands(id, match_id) { state.reviews.stands(id, match_id) }
    }
  }

  officer = access.officer(state, user_id)
  _ = access.undecided_intake(state, user_id, id)
  ended = conflicts_ended_by(new, state, officer, id)
  given = reviews_from(new, named, ended, officer, now)
  if not ended.is_empty() and not new.withdraws {
    fail error.conflict("a conflict stands until it's withdrawn", code: "conflict_stands")
  }

  state.reviews.add_all(officer, id, given)
  http.empty(204)
}

// The standing conflicts that this verdict would end, by match id.
fn conflicts_ended_by(
  new: NewReview,
  state: State,
  officer: Officer,
  id: Str,
) -> Map<Text, Review> {
  claim new.verdict is :conflict
    or every each in new.matches { result.has(each) == state.reviews.stands(id, each) }

  var ended = Map<Text, Review>()
  if new.verdict is :conflict { return ended }
  for done, match_id in new.matches {
    invariant every each: Text {
      ended.has(each) == (new.matches[..done].has(each) and state.reviews.stands(id, each))
    }

    ended[match_id] = state.reviews.standing_conflict(officer, id, match_id) else continue
  }

  ended
}

// A review for each id that the officer named. It's about a match that's listed now, or else about
// the conflict that it withdraws.
fn reviews_from(
  new: NewReview,
  named: [(Match, Name)],
  ended: Map<Text, Review>,
  officer: Officer,
  now: Moment,
) -> Map<Text, Review> {
  claim if succeeds {
    every each: Text { result.has(each) == new.matches.has(each) }
  }

  claim if succeeds {
    every each, review in result {
      review.verdict == new.verdict and review.officer == officer.id and is_for(review, each, named)
    }
  }

  var given = Map<Text, Review>()
  for match_id in new.matches {
    listed = named.first_where(((each, _)) => each.id == match_id)
    (entity, source, matter_id): (Text, Source, Text) = match (listed, ended.get(match_id)) {
      (some((each, name)), _) => (name, each.source, each.case_id)
      (none, some(conflict)) if new.withdraws =>
        (conflict.entity, conflict.source, conflict.matter_id)
      else => fail error.conflict(
        "a match has changed or doesn't exist, so list them again",
        code: "changed",
      )
    }

    given[match_id] = Review {
      entity,
      source,
      matter_id,
      verdict: new.verdict,
      note: new.note,
      officer: officer.id,
      at: now,
      only_withdraws: listed is none,
    }
  }

  given
}

spec fn is_for(review: Review, match_id: Text, named: [(Match, Name)]) -> Bool {
  review.only_withdraws
    or any (found, _) in named { found.id == match_id and found.source == review.source }
}

pub data WantedReviews is http.Query {
  standing: Bool = false,
  from: Text = "",
  limit: PageSize = 50,
}

// This includes the reviews of matches that have since changed or gone.
fn list_reviews(
  caller: SignedIn<Text>,
  request: Request,
  id: Str,
  wanted: WantedReviews,
) -> Response {
  database.read(request, state => reply_to_list_reviews(state, caller.id, id, wanted))
}

pub fn reply_to_list_reviews(
  state: State,
  user_id: Str,
  id: Str,
  wanted: WantedReviews,
) -> Response {
  officer = access.officer(state, user_id)
  _ = access.intake(state, user_id, id)
  page = state.reviews.page(officer, id, wanted.standing, wanted.from, wanted.limit)
  items = page.items.map(match_views.entry_view)
  http.json_of(200, Page { items, next: page.next })
}
