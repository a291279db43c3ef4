// A clearance is checked in a read, and saved in a later change. These tests put another change
// between the two.
import ./answers { Answer }
import ./compliance { NewDecision, NewReview }
import ./fraction { Fraction }
import ./intakes { NewIntake }
import ./saying { client, former_names, opponent, owners, subsidiaries }
import ./staffing { olga, staffed }

fn open(edit state: State, id: Str, ours: Str, theirs: Str) {
  new = NewIntake { title: "New", parties: [client(ours), opponent(theirs)] }
  expect intakes.reply_to_open(edit state, "ann", id, Moment.epoch(), Fraction(1, 4), new).status
    == 201
}

fn answer(edit state: State, id: Str, given: Answer) {
  expect intakes.reply_to_revise(edit state, "ann", id, :answer(given)).status == 200
}

fn decline(edit state: State, id: Str, keep_prospect: Bool = true) {
  new = NewDecision { outcome: :declined, keep_prospect }
  compliance.decide_undisturbed(edit state, "olga", id, Moment.epoch(), new)
}

// "ours" is ready to clear. Its one match, which is waived, is with "opposed".
fn firm_with_three_intakes() -> State {
  var state = staffed()
  open(edit state, "opposed", "Contoso", "Hooli")
  open(edit state, "unrelated", "Fabrikam", "Tailspin")
  open(edit state, "ours", "Northwind", "Contoso")
  for name in ["Northwind", "Contoso"] {
    for given in [former_names(name, []), owners(name, []), subsidiaries(name, [])] {
      answer(edit state, "ours", given)
    }
  }

  found = compliance.screening_for(state, "olga", "ours", NewDecision { outcome: :cleared })
    else panic("a clearance is screened")
  [only] = found.matches else panic("it has one match")
  new = NewReview { matches: [only.id], verdict: :waived, note: "Consent." }
  named = compliance.named_matches(state, "olga", "ours", new)
  _ = compliance.reply_to_add_reviews(edit state, "olga", "ours", Moment.epoch(), new, named)
  state
}

// Returns what stopped the clearance.
fn obstacle_after(meanwhile: fn(edit State)) -> Obstacle? {
  var state = firm_with_three_intakes()
  found = compliance.screening_for(state, "olga", "ours", NewDecision { outcome: :cleared })
  meanwhile(edit state)

  decision = Decision { outcome: :cleared, message: "", officer: "olga", at: Moment.epoch() }
  release(edit state, olga(), "ours", decision, found) catch Obstacle(reason) { return reason }
  none
}

test "a clearance goes through if another intake's change leaves its matches alone" {
  expect obstacle_after(state => open(edit state, "new", "Initech", "Hooli")) is none
  expect obstacle_after(state => decline(edit state, "unrelated", each(true, false))) is none
  expect obstacle_after(state => answer(edit state, "unrelated", owners("Fabrikam", [
    ("Wonka", "1"),
  ]))) is none
  expect obstacle_after(state => answer(edit state, "opposed", owners("Contoso", [("Wonka", "1")])))
    is none

  // A declined intake's opponent doesn't count.
  expect obstacle_after(state => {
    open(edit state, "new", "Initech", "Northwind")
    decline(edit state, "new")
  }) is none
}

test "a clearance is stale if another intake's change adds, alters or removes a match" {
  expect obstacle_after(state => open(edit state, "new", "Initech", "Northwind")) == :stale
  expect obstacle_after(state => decline(edit state, "opposed", each(true, false))) == :stale

  (id, given) = each(
    ("unrelated", owners("Fabrikam", [("Contoso", "1%")])),
    ("unrelated", former_names("Fabrikam", ["Northwind"])),
    ("opposed", owners("Hooli", [("Northwind", "1%")])),
    ("opposed", former_names("Contoso", ["Initrode"])),
  )

  expect obstacle_after(state => answer(edit state, id, given)) == :stale
}
