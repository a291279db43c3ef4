import ./docket { Decision }
import ./saying { client, former_names }

fn staffed() -> State {
  var state = State {}
  state.posts.put("olga", :officer)
  state.posts.put("ann", :lawyer("tax"))
  state
}

fn for_acme() -> NewIntake {
  NewIntake { title: "New", parties: [client("Acme")], reuse_answers: true }
}

// Its one answer says that Acme's former name is the intake's id.
fn add_cleared(edit state: State, id: Str, opened_at: Int, cleared_at: Int) {
  _ = reply_to_open(edit state, "ann", id, Moment.from_ms(opened_at), Fraction(1, 4), for_acme())
  _ = reply_to_revise(edit state, "ann", id, :answer(former_names("Acme", [id])))
  at = Moment.from_ms(cleared_at)
  decision = Decision { outcome: :cleared, message: "", officer: "olga", at }
  state.docket.decide(access.officer(state, "olga"), id, decision)
}

test "the earlier intake is the one that cleared last, and the greater id breaks a tie" {
  var state = staffed()
  add_cleared(edit state, "b", opened_at: 1, cleared_at: 20)
  add_cleared(edit state, "d", opened_at: 2, cleared_at: 10)
  expect earlier_intake(state, "ann", for_acme()) == "b"

  add_cleared(edit state, "c", opened_at: 3, cleared_at: 20)
  add_cleared(edit state, "a", opened_at: 4, cleared_at: 20)
  expect earlier_intake(state, "ann", for_acme()) == "c"
}
