// These tests break each rule in `State.rules` on purpose. The routes never do, so nothing else
// would notice if a rule were weakened or removed.

// Returns whether the rules let `user_id` make this edit. "exchange" is the only member of staff.
fn is_allowed(user_id: Str, make_edit: fn(edit State)) -> Bool {
  before = sample_state()
  role = if user_id == "exchange" { staff_role } else { 0 }
  var after = copy before, tx = saved_state.fake_tx(user_id, Moment.epoch(), role: role)
  make_edit(edit after)
  saved_state.run_rules(before, after, edit tx)
  tx.broken_rule is none
}

const january = YearMonth { year: 2027, month: 1 }
const february = YearMonth { year: 2027, month: 2 }

fn sample_state() -> State {
  var state = State {}
  state.feeds.put("top", "Best prices")
  state.vendors.put("wire", "Wire")
  for (firm, admin) in [("acme", "ann"), ("bell", "bo")] {
    state.firms.put(firm, Firm { name: "A firm", first_month: january })
    state.admins.put((firm, admin), Appointment { at: Moment.epoch() })
  }

  state
}

test "only staff change the catalog" {
  user = each("exchange", "ann")
  is_staff = user == "exchange"
  expect is_allowed(user, state => state.feeds.put("depth", "Order book")) == is_staff
  expect is_allowed(user, state => state.vendors.put("tape", "Tape")) == is_staff
  expect is_allowed(user, state => state.rulebooks.put(february, Rulebook.empty())) == is_staff
}

test "no feed or vendor is removed" {
  expect not is_allowed("exchange", state => state.feeds.remove("top"))
  expect not is_allowed("exchange", state => state.vendors.remove("wire"))
}

test "only staff add a firm, and it keeps its first month" {
  firm = Firm { name: "Cole", first_month: january }
  expect is_allowed("exchange", state => state.firms.put("cole", firm))
  expect not is_allowed("ann", state => state.firms.put("cole", firm))
  expect not is_allowed(each("exchange", "ann"), state => state.firms.remove("acme"))
  expect not is_allowed("ann", state => state.firms.put("acme", Firm {
    ..firm,
    first_month: february,
  }))
}

test "only staff and a firm's administrators choose its administrators" {
  user = each("exchange", "ann", "bo")
  appointment = Appointment { at: Moment.epoch() }
  expect is_allowed(user, state => state.admins.put(("acme", "bo"), appointment)) == (user != "bo")
  expect is_allowed(user, state => state.admins.remove(("acme", "ann"))) == (user != "bo")
}

test "only a firm's administrators change its records" {
  user = each("exchange", "ann", "bo")
  (person, login) = (Person { reference: "7", name: "Cy" }, Login("wire", "cy", :unlinked))
  expect is_allowed(user, state => state.people.put(("acme", "1"), person)) == (user == "ann")
  expect is_allowed(user, state => state.logins.put(("acme", "1"), login)) == (user == "ann")
}
