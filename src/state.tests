// These tests break each rule in `State.rules` on purpose. The routes never do, so nothing else
// would notice if a rule were weakened or removed.

// Returns whether the rules let `user_id` make this edit.
fn is_allowed(before: State, user_id: Str, make_edit: fn(edit State), role: Int = 0) -> Bool {
  var after = copy before, tx = saved_state.fake_tx(user_id, Moment.epoch(), role: role)
  make_edit(edit after)
  saved_state.run_rules(before, after, edit tx)
  tx.broken_rule is none
}

test "only an administrator changes a post, and never their own" {
  expect is_allowed(State {}, "root", state => state.posts.put("ann", :officer), role: 1)
  expect not is_allowed(State {}, "root", state => state.posts.put("root", :officer), role: 1)
  expect not is_allowed(State {}, "bo", state => state.posts.put("ann", :officer))
}
