// Proves that what a lawyer is sent depends on nothing that's hidden from her. Nothing calls this
// code.
import error
import server/http
import ./access
import ./compliance { NewDecision, NewReview, WantedMatches, WantedReviews }
import ./fraction { Fraction }
import ./intakes { NewIntake, Revision }
import ./matters { Amendment, NewMatter }
import ./paging
import ./register { Register }
import ./reviews { Reviews }
import ./state { State }

// Every route in intakes.stet, with its inputs. Add a case for each new one.
pub type Call =
  | list(intakes.Wanted)
  | show(id: Text)
  | open(id: Text, now: Moment, threshold: Fraction, new: NewIntake)
  | revise(id: Text, revision: Revision)

type Outcome = replied(http.Response) | refused(error.Error)

fn reply_to(edit state: State, user_id: Str, call: Call) -> http.Response {
  match call {
    :list(wanted) => intakes.reply_to_list(state, user_id, wanted)
    :show(id) => intakes.reply_to_show(state, user_id, id)
    :open(id, now, threshold, new) => {
      ahead = intakes.reused_for(state, user_id, threshold, new)
      intakes.reply_to_open(edit state, user_id, id, now, threshold, new, ahead)
    }
    :revise(id, revision) => intakes.reply_to_revise(edit state, user_id, id, revision)
  }
}

fn outcome_of(edit state: State, user_id: Str, call: Call) -> Outcome {
  :replied(reply_to(edit state, user_id, call) catch refusal { return :refused(refusal) })
}

// With any other matters and reviews, a call gets the same reply or refusal, and leaves the same
// intakes for the next call.
pub fn matters_change_no_interview(
  edit state: State,
  user_id: Str,
  call: Call,
  other_register: Register,
  other_reviews: Reviews,
) -> ProofOnly<Bool> fails nothing {
  claim result

  var other = State {
    posts: copy state.posts,
    docket: copy state.docket,
    register: copy other_register,
    reviews: copy other_reviews,
  }

  here = outcome_of(edit state, user_id, call)

  // allow(lost-edit): the other world is only compared.
  there = outcome_of(edit other, user_id, call)
  proof_only(identical(here, there) and identical(state.docket, other.docket))
}

spec fn is_in(team: Text, user_id: Text, here: State, there: State) -> Bool {
  here.posts.row(user_id) is some(:lawyer(hers))
    and hers == team
    and there.posts.row(user_id) == here.posts.row(user_id)
}

// These say nothing of other teams' cases, which may differ in any way.
spec fn has_same_intakes(team: Text, here: State, there: State) -> Bool {
  every id: Text {
    if here.docket.row(id)?.team == some(team) or there.docket.row(id)?.team == some(team) {
      identical(here.docket.row(id), there.docket.row(id))
    }
  }
}

spec fn has_same_matters(team: Text, here: State, there: State) -> Bool {
  every id: Text {
    if here.register.row(id)?.team == some(team) or there.register.row(id)?.team == some(team) {
      identical(here.register.row(id), there.register.row(id))
    }
  }
}

// Whatever other teams have, a lawyer's call on one intake gets the same reply or refusal, and
// leaves her team the same intakes for the next call.
pub fn other_teams_change_no_interview(
  edit here: State,
  edit there: State,
  user_id: Str,
  team: Str,
  call: Call,
) -> ProofOnly<Bool> fails nothing {
  proved require is_in(team, user_id, here, there) and has_same_intakes(team, here, there)
  claim result

  if call is :list(_) { return proof_only(true) }  // It has a proof of its own, below.

  // Both worlds have the same earlier intake to take answers from.
  if call is :open(_, _, _, new) {
    earlier_here = intakes.earlier_intake(here, user_id, new) catch _ { return proof_only(false) }
    earlier_there = intakes.earlier_intake(there, user_id, new) catch _ { return proof_only(false) }
    prove earlier_here == earlier_there
  }

  ours = outcome_of(edit here, user_id, call)
  theirs = outcome_of(edit there, user_id, call)
  proof_only(identical(ours, theirs) and has_same_intakes(team, here, there))
}

// The other routes by which a lawyer reaches a case. Add a case for each new one.
pub type Read = list_intakes(intakes.Wanted) | list_matters(paging.Wanted) | show_matter(id: Text)

fn outcome_of_read(state: State, user_id: Str, asked: Read) -> Outcome {
  response = match asked {
    :list_intakes(wanted) => intakes.reply_to_list(state, user_id, wanted)
    :list_matters(wanted) => matters.reply_to_list(state, user_id, wanted)
    :show_matter(id) => matters.reply_to_show(state, user_id, id)
  } catch refusal {
    return :refused(refusal)
  }

  :replied(response)
}

pub fn other_teams_change_no_read(
  here: State,
  there: State,
  user_id: Str,
  team: Str,
  asked: Read,
) -> ProofOnly<Bool> fails nothing {
  proved require is_in(team, user_id, here, there) and has_same_matters(team, here, there)
  claim result

  // A proof doesn't know where the store ends a page. So that's left to the scenes in two worlds,
  // and each `page` claims that its items are the team's own.
  viewer = access.viewer(here, user_id) catch _ { return proof_only(false) }
  has_same_page: ProofOnly<Bool> = match asked {
    :list_intakes(wanted) => {
      ours = here.docket.page(viewer, wanted.status, wanted.from, wanted.limit)
      theirs = there.docket.page(viewer, wanted.status, wanted.from, wanted.limit)
      proof_only(identical(ours, theirs))
    }
    :list_matters(wanted) => {
      ours = here.register.page(viewer, wanted.from, wanted.limit)
      theirs = there.register.page(viewer, wanted.from, wanted.limit)
      proof_only(identical(ours, theirs))
    }
    :show_matter(_) => proof_only(true)
  }

  outcomes = (outcome_of_read(here, user_id, asked), outcome_of_read(there, user_id, asked))
  proof_only(if has_same_page { identical(outcomes.0, outcomes.1) })
}

// Every route that's only for officers, with its inputs but for the id. Add a case for each new
// one.
pub type OfficersCall =
  | create_matter(NewMatter)
  | amend_matter(Amendment)
  | list_matches(WantedMatches)
  | list_reviews(WantedReviews)
  | add_reviews(now: Moment, new: NewReview)
  | decide(now: Moment, new: NewDecision)

fn officers_reply_to(
  edit state: State,
  user_id: Str,
  id: Str,
  call: OfficersCall,
) -> http.Response {
  match call {
    :create_matter(new) => matters.reply_to_create(edit state, user_id, id, new)
    :amend_matter(amendment) => matters.reply_to_amend(edit state, user_id, id, amendment)
    :list_matches(wanted) => compliance.reply_to_list_matches(state, user_id, id, wanted)
    :list_reviews(wanted) => compliance.reply_to_list_reviews(state, user_id, id, wanted)
    :add_reviews(now, new) => {
      named = compliance.named_matches(state, user_id, id, new)
      compliance.reply_to_add_reviews(edit state, user_id, id, now, new, named)
    }
    :decide(now, new) => {
      found = compliance.screening_for(state, user_id, id, new)
      compliance.reply_to_decide(edit state, user_id, id, now, new, found)
    }
  }
}

// Anyone else gets the very same refusal, whatever is stored and whatever they ask.
pub fn officers_routes_tell_others_nothing(
  edit state: State,
  user_id: Str,
  id: Str,
  call: OfficersCall,
) -> ProofOnly<Bool> fails nothing {
  claim result

  if state.posts.get(user_id) is some(:officer) { return proof_only(true) }
  expected = error.forbidden("only a compliance officer may do that", code: "officers_only")
  _ = officers_reply_to(edit state, user_id, id, call) catch refusal {
    return proof_only(identical(refusal, expected) and identical(state, old state))
  }

  proof_only(false)
}
