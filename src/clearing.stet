// What it takes for an intake to clear. Only proofs use this, and `State.rules` has every route
// keep to it.
import ./access { Officer }
import ./docket { Intake }
import ./register { Matter }
import ./screening { Match, Subject }
import ./state { State }

// A verdict from before the other intake was decided has the source `pending`, so it settles
// nothing afterward.
spec fn is_settled(state: State, id: Text, found: Match) -> Bool {
  state.reviews.latest(id, found.id) is some(review)
    and not review.only_withdraws
    and review.source == found.source
    and review.verdict is :no_conflict | :waived
}

// This covers every id that has had a verdict, whatever has become of its match.
pub spec fn has_no_standing_conflict(state: State, id: Text) -> Bool {
  every match_id: Text { not state.reviews.stands(id, match_id) }
}

// Each possible match with the register and the prospects as they stand has been settled.
pub spec fn has_no_open_match(state: State, id: Text, intake: Intake) -> Bool {
  every found: Match {
    if screening.is_match(found, state.register, state.docket, Subject(id, intake.interview)) {
      is_settled(state, id, found)
    }
  }
}

// This says the same, since `screen` lists exactly the possible matches. A rule of the store needs
// this form, because comparing names isn't proved to return.
pub spec fn passes_screening(state: State, id: Text, intake: Intake) -> Bool {
  opaque

  every officer: Officer {
    if Subject(id, intake.interview) returns subject
        and screening.screen(officer, state.register, state.docket, subject) returns afresh {
      every found in afresh.matches { is_settled(state, id, found) }
    }
  }
}

// This is `Interview.is_mapped`, in the same form and for the same reason.
pub spec fn has_whole_map(intake: Intake) -> Bool {
  opaque

  if intake.interview.has_whole_map() returns is_whole { is_whole }
}

// The matter belongs to the intake's team, and has each name and former name on its map.
pub spec fn records(matter: Matter, intake: Intake) -> Bool {
  matter.team == intake.team and every i, entity in intake.interview.map.entities {
    matter.parties.get(i) is some(party)
      and party.name == entity.name
      and party.former_names == entity.former_names
  }
}

spec fn is_cleared(state: State, id: Text) -> Bool {
  state.docket.row(id)?.decision?.outcome is some(:cleared)
}

// This goes by the state after the change, so the matters that the same change adds count too.
pub spec fn clears_rightly(before: State, after: State) -> Bool {
  every id: Text {
    if is_cleared(after, id) and not is_cleared(before, id) {
      after.docket.row(id) is some(intake)
        and has_whole_map(intake)
        and has_no_standing_conflict(after, id)
        and passes_screening(after, id, intake)
        and after.register.row(id) is some(matter)
        and records(matter, intake)
    }
  }
}
