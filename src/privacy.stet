// Proves that an interview doesn't depend on any matter or review. Nothing calls this code.
import error
import server/http
import ./fraction { Fraction }
import ./intakes { NewIntake, Revision, Wanted }
import ./register { Register }
import ./reviews { Reviews }
import ./state { State }

// Every route in intakes.stet, with its inputs. Add a case for each new one.
pub type Call =
  | list(Wanted)
  | show(id: Text)
  | open(id: Text, now: Moment, threshold: Fraction, new: NewIntake)
  | revise(id: Text, revision: Revision)

type Outcome = replied(http.Response) | refused(error.Error)

fn reply_to(edit state: State, user_id: Str, call: Call) -> http.Response {
  match call {
    :list(wanted) => intakes.reply_to_list(state, user_id, wanted)
    :show(id) => intakes.reply_to_show(state, user_id, id)
    :open(id, now, threshold, new) =>
      intakes.reply_to_open(edit state, user_id, id, now, threshold, new)
    :revise(id, revision) => intakes.reply_to_revise(edit state, user_id, id, revision)
  }
}

fn outcome_of(edit state: State, user_id: Str, call: Call) -> Outcome {
  :replied(reply_to(edit state, user_id, call) catch refusal { return :refused(refusal) })
}

// With any other matters and reviews, a call gets the same reply or refusal, and leaves the same
// intakes for the next call.
pub fn matters_change_no_interview(
  edit state: State,
  user_id: Str,
  call: Call,
  other_register: Register,
  other_reviews: Reviews,
) -> ProofOnly<Bool> fails nothing {
  claim result

  var other = State {
    posts: copy state.posts,
    docket: copy state.docket,
    register: copy other_register,
    reviews: copy other_reviews,
  }

  here = outcome_of(edit state, user_id, call)

  // allow(lost-edit): the other world is only compared.
  there = outcome_of(edit other, user_id, call)
  proof_only(identical(here, there) and identical(state.docket, other.docket))
}
