// Releasing a decision. package.stet lets no other module save one.
import ./access { Officer }
import ./clearing {
  has_no_open_match, has_no_standing_conflict, has_whole_map, passes_screening, records,
}
import ./docket { Decision, Intake }
import ./prospects { matter_from }
import ./screening { Match, Screening, Subject }
import ./state { State }

// Why an intake can't clear. It's only for officers.
pub type Obstacle = unanswered | outdated_map | stale | unreviewed | conflict

// Declining is always safe, so it needs no screening and no finished interview. Clearing also
// makes the intake a matter, so that an intake against its client can't clear unnoticed.
pub fn release(
  edit state: State,
  officer: Officer,
  id: Str,
  decision: Decision,
  found: Screening?,
) {
  // Nothing clears with an open question, a stale screening, a standing conflict or an unreviewed
  // match.
  claim if succeeds and decision.outcome is :cleared {
    (old state).docket.row(id) is some(intake)
      and found is some(screening)
      and is_clear(old state, id, intake, screening)
  }

  claim if succeeds and decision.outcome is :cleared {
    state.docket.row(id) is some(intake)
      and has_whole_map(intake)
      and has_no_standing_conflict(state, id)
      and passes_screening(state, id, intake)
  }

  // Nothing else stands in an officer's way.
  claim if (old state).posts.row(officer.id) is some(:officer)
      and (old state).docket.row(id) is some(intake)
      and intake.decision is none
      and (decision.outcome is :declined
        or (found is some(screening) and is_clear(old state, id, intake, screening))) {
    succeeds
  }

  // Only an undecided intake is decided, and it gets this decision.
  claim if succeeds {
    (old state).docket.row(id) is some(intake) and intake.decision is none
  }

  claim if succeeds { state.docket.row(id)?.decision == some(decision) }

  // Later intakes are compared with every name that this one had.
  claim if succeeds and decision.outcome is :cleared {
    (old state).docket.row(id) is some(intake)
      and state.register.row(id) is some(matter)
      and records(matter, intake)
  }

  intake = access.undecided_intake(state, officer.id, id)
  if decision.outcome is :cleared {
    screening = found else fail Obstacle.stale
    if obstacle(state, officer, id, intake, screening) is some(reason) { fail reason }
    state.register.add(officer, id, matter_from(intake))
    prove has_no_open_match(state, id, intake)
  }

  spec undecided = state.docket
  state.docket.decide(officer, id, decision)

  // The decision changes only this intake, which is no prospect of its own.
  prove if decision.outcome is :cleared { has_no_open_match(state, id, intake) } by {
    // So it has the same matches as before.
    prove every each: Match {
      screening.is_match(each, state.register, state.docket, Subject(id, intake.interview))
        == screening.is_match(each, state.register, undecided, Subject(id, intake.interview))
    } by {
      screening.own_intake_is_no_prospect(
        each,
        state.register,
        state.docket,
        undecided,
        Subject(id, intake.interview),
      )
    }
  }

  prove if decision.outcome is :cleared { passes_screening(state, id, intake) }
  prove state.docket.row(id) is some(decided) and identical(decided.interview, intake.interview)
}

spec fn is_clear(state: State, id: Text, intake: Intake, found: Screening) -> Bool {
  intake.interview.is_complete()
    and intake.interview.is_mapped()
    and found.is_of(state.register, state.docket, Subject(id, intake.interview))
    and has_no_standing_conflict(state, id)
    and has_no_open_match(state, id, intake)
}

fn obstacle(
  state: State,
  officer: Officer,
  id: Str,
  intake: Intake,
  found: Screening,
) -> Obstacle? {
  claim (result is none) == is_clear(state, id, intake, found)

  if not intake.interview.is_complete() { return :unanswered }
  if not intake.interview.has_whole_map() { return :outdated_map }

  // The screening was made before this change began.
  subject = Subject(id, intake.interview)
  if not found.is_current(officer, state.register, state.docket, subject) { return :stale }

  if state.reviews.count_standing(officer, id) > 0 { return :conflict }
  for each in found.matches {
    review = state.reviews.latest_unless_bare_withdrawal(officer, id, each.id)

    // The id covers the source too, but only through a hash, which a proof can't rely on.
    if review?.source != some(each.source) { return :unreviewed }
  }

  none
}
