// Proves that what a lawyer is sent depends on nothing that's hidden from her. Nothing calls this
// code.
import error
import server/http
import ./access { Viewer }
import ./compliance { NewDecision, NewReview, WantedMatches }
import ./fraction { Fraction }
import ./intakes { NewIntake, Revision }
import ./matters { Amendment, NewMatter }
import ./paging
import ./register { Register }
import ./reviews { Reviews }
import ./state { State }

// Every route in intakes.stet, with its inputs. Add a case for each new one.
pub type Call =
  | list(intakes.Wanted)
  | show(id: Text)
  | open(id: Text, now: Moment, threshold: Fraction, new: NewIntake)
  | revise(id: Text, revision: Revision)

type Outcome = replied(http.Response) | refused(error.Error)

fn reply_to(edit state: State, user_id: Str, call: Call) -> http.Response {
  match call {
    :list(wanted) => intakes.reply_to_list(state, user_id, wanted)
    :show(id) => intakes.reply_to_show(state, user_id, id)
    :open(id, now, threshold, new) =>
      intakes.reply_to_open(edit state, user_id, id, now, threshold, new)
    :revise(id, revision) => intakes.reply_to_revise(edit state, user_id, id, revision)
  }
}

fn outcome_of(edit state: State, user_id: Str, call: Call) -> Outcome {
  :replied(reply_to(edit state, user_id, call) catch refusal { return :refused(refusal) })
}

// With any other matters and reviews, a call gets the same reply or refusal, and leaves the same
// intakes for the next call.
pub fn matters_change_no_interview(
  edit state: State,
  user_id: Str,
  call: Call,
  other_register: Register,
  other_reviews: Reviews,
) -> ProofOnly<Bool> fails nothing {
  claim result

  var other = State {
    posts: copy state.posts,
    docket: copy state.docket,
    register: copy other_register,
    reviews: copy other_reviews,
  }

  here = outcome_of(edit state, user_id, call)

  // allow(lost-edit): the other world is only compared.
  there = outcome_of(edit other, user_id, call)
  proof_only(identical(here, there) and identical(state.docket, other.docket))
}

// Every route by which a lawyer reaches a case.
pub type LawyersCall = interview(Call) | list_matters(paging.Wanted) | show_matter(id: Text)

fn lawyers_outcome_of(edit state: State, user_id: Str, call: LawyersCall) -> Outcome {
  response = match call {
    :interview(step) => reply_to(edit state, user_id, step)
    :list_matters(wanted) => matters.reply_to_list(state, user_id, wanted)
    :show_matter(id) => matters.reply_to_show(state, user_id, id)
  } catch refusal {
    return :refused(refusal)
  }

  :replied(response)
}

// The team has the same intakes and matters in both. Other teams' may differ in any way, and so may
// the reviews.
spec fn agree_for(team: Text, here: State, there: State) -> Bool {
  every id: Text {
    (here.docket.row(id)?.team != some(team) and there.docket.row(id)?.team != some(team))
      or identical(here.docket.row(id), there.docket.row(id))
  }
    and every id: Text {
      (here.register.row(id)?.team != some(team) and there.register.row(id)?.team != some(team))
        or identical(here.register.row(id), there.register.row(id))
    }
}

// A proof doesn't know where the store ends a page. So that's left to the tests in two worlds, and
// each `page` claims that its items are the team's own.
fn pages_agree(here: State, there: State, viewer: Viewer, call: LawyersCall) -> ProofOnly<Bool> {
  match call {
    :interview(:list(wanted)) => {
      ours = here.docket.page(viewer, wanted.status, wanted.from, wanted.limit)
      theirs = there.docket.page(viewer, wanted.status, wanted.from, wanted.limit)
      proof_only(identical(ours, theirs))
    }
    :list_matters(wanted) => {
      ours = here.register.page(viewer, wanted.from, wanted.limit)
      theirs = there.register.page(viewer, wanted.from, wanted.limit)
      proof_only(identical(ours, theirs))
    }
    else => proof_only(true)
  }
}

// Whatever other teams have, a lawyer's call gets the same reply or refusal, and leaves her team
// the same cases for the next call.
pub fn other_teams_change_no_reply(
  edit here: State,
  edit there: State,
  user_id: Str,
  call: LawyersCall,
) -> ProofOnly<Bool> fails nothing {
  claim result

  some(:lawyer(team)) = here.posts.get(user_id) else return proof_only(true)
  if there.posts.get(user_id) != here.posts.get(user_id) { return proof_only(true) }

  viewer = access.viewer(here, user_id) catch _ { return proof_only(false) }
  has_same_page = pages_agree(here, there, viewer, call)
  ours = lawyers_outcome_of(edit here, user_id, call)
  theirs = lawyers_outcome_of(edit there, user_id, call)
  proof_only(
    if agree_for(team, old here, old there) and has_same_page {
      identical(ours, theirs) and agree_for(team, here, there)
    }
  )
}

// Every route that's only for officers, with its inputs but for the id. Add a case for each new
// one.
pub type OfficersCall =
  | create_matter(NewMatter)
  | amend_matter(Amendment)
  | list_matches(WantedMatches)
  | list_reviews(paging.Wanted)
  | add_reviews(now: Moment, new: NewReview)
  | decide(now: Moment, new: NewDecision)

fn officers_reply_to(
  edit state: State,
  user_id: Str,
  id: Str,
  call: OfficersCall,
) -> http.Response {
  match call {
    :create_matter(new) => matters.reply_to_create(edit state, user_id, id, new)
    :amend_matter(amendment) => matters.reply_to_amend(edit state, user_id, id, amendment)
    :list_matches(wanted) => compliance.reply_to_list_matches(state, user_id, id, wanted)
    :list_reviews(wanted) => compliance.reply_to_list_reviews(state, user_id, id, wanted)
    :add_reviews(now, new) => {
      named = compliance.named_matches(state, user_id, id, new)
      compliance.reply_to_add_reviews(edit state, user_id, id, now, new, named)
    }
    :decide(now, new) => {
      found = compliance.screening_for(state, user_id, id, new)
      compliance.reply_to_decide(edit state, user_id, id, now, new, found)
    }
  }
}

// Anyone else gets the very same refusal, whatever is stored and whatever they ask.
pub fn officers_routes_tell_others_nothing(
  edit state: State,
  user_id: Str,
  id: Str,
  call: OfficersCall,
) -> ProofOnly<Bool> fails nothing {
  claim result

  if state.posts.get(user_id) is some(:officer) { return proof_only(true) }
  expected = error.forbidden("only a compliance officer may do that", code: "officers_only")
  _ = officers_reply_to(edit state, user_id, id, call) catch refusal {
    return proof_only(identical(refusal, expected) and identical(state, old state))
  }

  proof_only(false)
}
