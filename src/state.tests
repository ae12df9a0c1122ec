// These tests break each rule in `State.rules` on purpose. The routes never do, so nothing else
// would notice if a rule were weakened or removed.

// Returns whether the rules let `user_id` make this edit. "exchange" is the only member of staff.
fn is_allowed(user_id: Str, make_edit: fn(edit State)) -> Bool {
  before = sample_state()
  role = if user_id == "exchange" { staff_role } else { 0 }
  var after = copy before, tx = saved_state.fake_tx(user_id, Moment.epoch(), role: role)
  make_edit(edit after)
  saved_state.run_rules(before, after, edit tx)
  tx.broken_rule is none
}

fn sample_state() -> State {
  var state = State {}
  state.feeds.put("top", "Best prices")
  state
}

test "only staff list feeds, and none is removed" {
  expect is_allowed("exchange", state => state.feeds.put("depth", "Order book"))
  expect not is_allowed("ann", state => state.feeds.put("depth", "Order book"))
  expect not is_allowed("exchange", state => state.feeds.remove("top"))
}
