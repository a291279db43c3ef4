// The route that clears or declines an intake. decisions.stet has the rules for that.
part of compliance

pub data NewDecision is Json { outcome: Outcome, message: Message = "", keep_prospect: Bool = true }

fn decide(caller: SignedIn<Text>, request: Request, id: Str, new: NewDecision) -> Response {
  found = database.read(request, state => screening_for(state, caller.id, id, new))
  database.write(request, caller, (state, tx) => {
    reply_to_decide(edit state, tx.user_id, id, tx.now, new, found)
  })
}

pub fn screening_for(state: State, user_id: Str, id: Str, new: NewDecision) -> Screening? {
  match new.outcome {
    :cleared => screen(state, user_id, id)
    :declined => none
  }
}

pub fn reply_to_decide(
  edit state: State,
  user_id: Str,
  id: Str,
  now: Moment,
  new: NewDecision,
  found: Screening?,
) -> Response {
  officer = access.officer(state, user_id)
  decision = Decision {
    outcome: new.outcome,
    message: new.message,
    officer: officer.id,
    at: now,
    likeness_version: likeness.likeness_version,
    keep_prospect: new.keep_prospect,
  }

  decisions.release(edit state, officer, id, decision, found) catch Obstacle(obstacle) {
    fail explain(obstacle)
  }

  http.json_of(200, intake_views.decision_view(decision))
}

// The two halves of `decide`, with no other change between them. It's here for its claims and for
// tests, and no route calls it.
pub fn decide_undisturbed(edit state: State, user_id: Str, id: Str, now: Moment, new: NewDecision) {
  // An officer can always decline an undecided intake, and can clear one that has no obstacle.
  claim succeeds
    == ((old state).posts.row(user_id) is some(:officer)
      and (old state).docket.row(id) is some(intake)
      and intake.decision is none
      and (new.outcome is :declined
        or (intake.interview.is_complete()
          and intake.interview.is_mapped()
          and has_no_standing_conflict(old state, id)
          and has_no_open_match(old state, id, intake))))

  claim if succeeds { state.docket.row(id)?.decision?.outcome == some(new.outcome) }

  found = screening_for(state, user_id, id, new)
  _ = reply_to_decide(edit state, user_id, id, now, new, found)
}

fn explain(obstacle: Obstacle) -> error.Error {
  match obstacle {
    :unanswered => error.conflict("the interview isn't finished", code: "unanswered")
    :outdated_map => error.conflict(
      "the saved map lacks a name, so have the lawyer send any answer again",
      code: "outdated_map",
    )
    :stale => error.conflict(
      "the intake, a matter or a prospect has just changed, so try again",
      code: "changed",
    )
    :unreviewed => error.conflict("a possible match hasn't been reviewed", code: "unreviewed")
    :conflict => error.conflict("a match was found to be a conflict", code: "conflict")
  }
}
