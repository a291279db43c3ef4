// The compliance officer's routes for an intake.
part compliance/matches, compliance/verdicts, compliance/deciding

import error
import json { Json }
import server/http { Request, Response, SignedIn }
import server/verbs { Verbs }
import ./access { Officer }
import ./clearing { has_no_open_match, has_no_standing_conflict }
import ./decisions { Obstacle }
import ./docket { Decision, Message, Outcome }
import ./intake_views
import ./likeness
import ./match_views { MatchView }
import ./names { Name }
import ./paging { Page, PageSize }
import ./prospects { Source }
import ./reviews { Note, Review, Verdict }
import ./screening { Match, Screening, Subject }
import ./state { database, State }

pub fn add_routes(edit router: http.Router<Text>) {
  router.read("GET /intakes/:id/reviews", list_reviews)

  // These compare a map with every matter and prospect. That's a read, so writers don't wait for
  // it.
  router.with(http.Options { cpu: 30s, time_limit: 60s }, group => {
    group.read("GET /intakes/:id/matches", list_matches)
    group.write("POST /intakes/:id/reviews", add_reviews)
    group.write("POST /intakes/:id/decision", decide)
  })
}

// Each handler hands its work to functions of the State, which privacy.stet has a proof about.

fn screen(state: State, user_id: Str, intake_id: Str) -> Screening {
  officer = access.officer(state, user_id)
  intake = access.intake(state, user_id, intake_id)
  var subject = Subject(intake_id, intake.interview)
  if intake.decision is some(decision) { subject.likeness_version = decision.likeness_version }
  screening.screen(officer, state.register, state.docket, subject)
}
