import ./docket { Decision }
import ./saying { client, former_names }
import ./staffing { olga, staffed }

fn for_acme() -> NewIntake {
  NewIntake { title: "New", parties: [client("Acme")], reuse_answers: true }
}

// Its one answer says that Acme's former name is the intake's id.
fn add_cleared(edit state: State, id: Str, opened_at: Int, cleared_at: Int) {
  _ = reply_to_open(edit state, "ann", id, Moment.from_ms(opened_at), Fraction(1, 4), for_acme())
  _ = reply_to_revise(edit state, "ann", id, :answer(former_names("Acme", [id])))
  at = Moment.from_ms(cleared_at)
  decision = Decision { outcome: :cleared, message: "", officer: "olga", at }
  state.docket.decide(olga(), id, decision)
}

test "the earlier intake is the one that cleared last, and the greater id breaks a tie" {
  var state = staffed()
  add_cleared(edit state, "b", opened_at: 1, cleared_at: 20)
  add_cleared(edit state, "d", opened_at: 2, cleared_at: 10)
  expect earlier_intake(state, "ann", for_acme()) == "b"

  add_cleared(edit state, "c", opened_at: 3, cleared_at: 20)
  add_cleared(edit state, "a", opened_at: 4, cleared_at: 20)
  expect earlier_intake(state, "ann", for_acme()) == "c"
}

// Returns the intake that's opened if this change comes between the route's read and its write.
fn opened_after(meanwhile: fn(edit State)) -> Intake {
  var state = staffed()
  add_cleared(edit state, "first", opened_at: 1, cleared_at: 2)
  ahead = reused_for(state, "ann", Fraction(1, 4), for_acme())
  meanwhile(edit state)

  _ = reply_to_open(edit state, "ann", "new", Moment.from_ms(5), Fraction(1, 4), for_acme(), ahead)
  access.intake(state, "ann", "new")
}

test "an intake that clears while a new one is being opened is the one that's reused" {
  opened = opened_after(state => add_cleared(edit state, "second", opened_at: 3, cleared_at: 4))
  expect opened.reused_from == "second"
  expect opened.interview.answers.values() == [former_names("Acme", ["second"])]
}

test "a lawyer who moves while she opens an intake takes no answers to her new team" {
  opened = opened_after(state => state.posts.put("ann", :lawyer("ip")))
  expect opened.reused_from is none and opened.interview.answers.is_empty()
}
