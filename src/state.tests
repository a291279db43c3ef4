// These tests break each rule in `State.rules` on purpose. The routes never do, so nothing else
// would notice if a rule were weakened or removed.
import settings
import ./fraction { Fraction }
import ./interview
import ./saying
import ./staffing { ann, olga, staffed }

with settings.Given = settings.give(access.NamedAdministrator { id: "root" })

// Returns whether the rules let `user_id` make this edit.
fn is_allowed(before: State, user_id: Str, make_edit: fn(edit State), role: Int = 0) -> Bool {
  var after = copy before, tx = saved_state.fake_tx(user_id, Moment.epoch(), role: role)
  make_edit(edit after)
  saved_state.run_rules(before, after, edit tx)
  tx.broken_rule is none
}

test "only the present administrator changes a post, and never their own" {
  expect is_allowed(State {}, "root", state => state.posts.put("ann", :officer), role: 1)
  expect not is_allowed(State {}, "root", state => state.posts.put("root", :officer), role: 1)
  expect not is_allowed(State {}, "bo", state => state.posts.put("ann", :officer))
  expect not is_allowed(State {}, "root", state => state.posts.put("ann", :officer))
  expect not is_allowed(State {}, "former", state => state.posts.put("ann", :officer), role: 1)
  expect not is_allowed(staffed(), "former", state => state.posts.remove("ann"), role: 1)
}

fn add_matter(edit state: State) {
  state.register.put(olga(), "m", register.Matter { title: "Advice", team: "tax", parties: [] })
}

test "only an officer records a matter, and nobody removes one" {
  var state = staffed()
  expect is_allowed(state, "olga", add_matter)
  expect not is_allowed(state, "ann", add_matter)

  add_matter(edit state)
  expect not is_allowed(state, "olga", after => after.register = Register.new())
}

test "each amendment raises its matter's revision" {
  var state = staffed()
  add_matter(edit state)
  revision = each(0, 1, 2)
  amended = register.Matter { title: "Other advice", team: "tax", parties: [], revision }
  expect is_allowed(state, "olga", after => after.register.put(olga(), "m", amended))
    == (revision == 2)
}

fn add_review(edit state: State, signed_by: Str) {
  review = reviews.Review {
    entity: "Acme",
    matter_id: "m",
    verdict: :waived,
    note: "Consent.",
    officer: signed_by,
    at: Moment.epoch(),
  }

  state.reviews.add(olga(), "i", "match", review)
}

test "a review is signed by the officer who made it, and nobody alters or removes one" {
  var state = staffed()
  expect is_allowed(state, "olga", after => add_review(edit after, "olga"))
  expect not is_allowed(state, "olga", after => add_review(edit after, "otto"))
  expect not is_allowed(state, "ann", after => add_review(edit after, "ann"))

  add_review(edit state, "olga")
  expect not is_allowed(state, "olga", after => after.reviews = Reviews.new())

  state.posts.put("otto", :officer)
  expect is_allowed(state, "otto", after => add_review(edit after, "otto"))
  expect not is_allowed(state, "otto", after => {
    after.reviews = Reviews.new()
    add_review(edit after, "otto")
  })
}

fn put_intake(edit state: State, team: Str) {
  asked = interview.Interview([saying.client("Acme")], Fraction(1, 4)) catch _ {
    panic("it has a client")
  }

  intake = docket.Intake {
    title: "New",
    team,
    opened_by: "ann",
    opened_at: Moment.epoch(),
    interview: asked,
  }

  state.docket.put(ann(), "i", intake)
}

fn decide(edit state: State, outcome: docket.Outcome) {
  state.docket.decide(olga(), "i", docket.Decision {
    outcome,
    message: "",
    officer: "olga",
    at: Moment.epoch(),
  })
}

test "only its team changes an intake, and only an officer decides it" {
  var state = staffed()
  expect is_allowed(state, "ann", after => put_intake(edit after, "tax"))
  expect not is_allowed(state, "ann", after => put_intake(edit after, "ip"))
  expect not is_allowed(state, each("olga", "stranger"), after => put_intake(edit after, "tax"))

  put_intake(edit state, "tax")
  expect is_allowed(state, "olga", after => decide(edit after, :declined))
  expect not is_allowed(state, "ann", after => decide(edit after, :declined))
  expect not is_allowed(state, "ann", after => after.docket = Docket.new())

  put_intake(edit state, "ip")
  expect not is_allowed(state, "ann", after => put_intake(edit after, "tax"))
}

test "a decided intake never changes" {
  var state = staffed()
  put_intake(edit state, "tax")
  decide(edit state, :declined)
  expect not is_allowed(state, "olga", after => decide(edit after, :cleared))
  expect not is_allowed(state, "ann", after => put_intake(edit after, "tax"))

  decide(edit state, :cleared)
  expect not is_allowed(state, "olga", after => decide(edit after, :declined))
}

test "no intake clears while a question is open" {
  var state = staffed()
  put_intake(edit state, "tax")
  expect not is_allowed(state, "olga", after => decide(edit after, :cleared))
}
