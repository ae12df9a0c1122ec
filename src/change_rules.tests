// These tests break each rule in `State.rules` on purpose. The routes never do, so nothing else
// would notice if a rule were weakened or removed.
import ./samples { grant, march, sample_rulebook }

// Returns whether the rules let `user_id` make this edit. "exchange" is the only member of staff.
fn is_allowed(user_id: Str, make_edit: fn(edit State)) -> Bool {
  before = sample_state()
  role = if user_id == "exchange" { staff_role } else { 0 }
  var after = copy before
  var tx = saved_state.fake_tx(user_id, march.first_day().start_of_day(), role: role)
  make_edit(edit after)
  saved_state.run_rules(before, after, edit tx)
  tx.broken_rule is none
}

const october = YearMonth { year: 2026, month: 10 }
const november = YearMonth { year: 2026, month: 11 }
const december = YearMonth { year: 2026, month: 12 }
const january = YearMonth { year: 2027, month: 1 }
const february = YearMonth { year: 2027, month: 2 }

fn sample_state() -> State {
  var state = State {}
  state.feeds.put("top", "Best prices")
  state.vendors.put("wire", "Wire")
  state.rulebooks.put(november, Rulebook.empty())
  for (firm, admin) in [("acme", "ann"), ("bell", "bo")] {
    state.firms.put(firm, Firm("A firm", january))
    state.admins.put((firm, admin), Appointment { at: Moment.epoch() })
    state.admin_changes.put((firm, 0), entry("exchange", admin, :appointed))
  }

  // These two are from before hidden characters were refused.
  state.people.put(("acme", "old"), Person { reference: "\u{feff}E7", name: "Ann" })
  state.logins.put(("acme", "old"), Login("wire", "\u{feff}ann", :unlinked))

  state.loads.put(("acme", january, "wire"), Load { loaded_at: Moment.epoch(), loaded_by: "ann" })
  declare(edit state, january)
  add_adjustment(edit state, 0, "1")
  state
}

fn entry(made_by: Str, member: Str, change: AdminAction) -> AdminChange {
  made_at = march.first_day().start_of_day()
  AdminChange { made_at, made_by, by_staff: made_by == "exchange", member, change }
}

fn add_adjustment(edit state: State, number: Int, login: Str) {
  state.adjustments.put(("acme", january, number), Adjustment {
    made_at: Moment.epoch(),
    made_by: "ann",
    login,
    tally: Tally(),
  })
}

fn declare(edit state: State, month: YearMonth, closed_by: Str = "ann") {
  state.declarations.put(("acme", month), Declaration {
    closed_at: Moment.epoch(),
    closed_by,
    tally: Tally(),
  })
}

test "only staff change the catalog" {
  user = each("exchange", "ann")
  is_staff = user == "exchange"
  expect is_allowed(user, state => state.feeds.put("depth", "Order book")) == is_staff
  expect is_allowed(user, state => state.vendors.put("tape", "Tape")) == is_staff
  expect is_allowed(user, state => state.rulebooks.put(february, Rulebook.empty())) == is_staff
}

test "no feed or vendor is removed" {
  expect not is_allowed("exchange", state => state.feeds.remove("top"))
  expect not is_allowed("exchange", state => state.vendors.remove("wire"))
}

test "only staff add a firm, and it keeps its first month" {
  firm = Firm("Cole", january)
  expect is_allowed("exchange", state => state.firms.put("cole", firm))
  expect not is_allowed("ann", state => state.firms.put("cole", firm))
  expect not is_allowed(each("exchange", "ann"), state => state.firms.remove("acme"))
  expect not is_allowed("ann", state => state.firms.put("acme", Firm {
    ..firm,
    first_month: february,
  }))
}

test "only staff and a firm's administrators choose its administrators" {
  user = each("exchange", "ann", "bo")
  appointment = Appointment { at: Moment.epoch() }
  expect (user != "bo") == is_allowed(user, state => {
    state.admins.put(("acme", "bo"), appointment)
    state.admin_changes.put(("acme", 1), entry(user, "bo", :appointed))
  })

  expect (user != "bo") == is_allowed(user, state => {
    state.admins.remove(("acme", "ann"))
    state.admin_changes.put(("acme", 1), entry(user, "ann", :dismissed))
  })
}

test "each change of a firm's administrators goes at the end of its list" {
  appointment = Appointment { at: Moment.epoch() }
  expect not is_allowed("exchange", state => state.admins.put(("acme", "bo"), appointment))
  expect not is_allowed("exchange", state => state.admins.remove(("acme", "ann")))

  right = entry("exchange", "ann", :dismissed)
  for (key, listed) in [
    (("acme", 1), right),
    (("acme", -1), right),
    (("bell", 1), right),
    (("acme", 1), AdminChange { ..right, made_at: Moment.epoch() }),
    (("acme", 1), AdminChange { ..right, made_by: "ann" }),
    (("acme", 1), AdminChange { ..right, by_staff: false }),
    (("acme", 1), AdminChange { ..right, member: "bo" }),
    (("acme", 1), AdminChange { ..right, change: :appointed }),
  ] {
    expect (key == ("acme", 1) and listed == right) == is_allowed("exchange", state => {
      state.admins.remove(("acme", "ann"))
      state.admin_changes.put(key, listed)
    })
  }
}

test "a firm's list only gains real changes of its administrators, and none is changed" {
  user = each("exchange", "ann")
  extra = each(0, 2)
  made_up = entry(user, "ann", each(:appointed, :dismissed))
  expect not is_allowed(user, state => state.admin_changes.put(("acme", 1), made_up))
  expect not is_allowed(user, state => state.admin_changes.remove(("acme", 0)))
  expect not is_allowed(user, state => {
    state.admins.remove(("acme", "ann"))
    for number in [1, extra] {
      state.admin_changes.put(("acme", number), entry(user, "ann", :dismissed))
    }
  })
}

test "only a firm's administrators change its records" {
  user = each("exchange", "ann", "bo")
  (person, login) = (Person { reference: "7", name: "Cy" }, Login("wire", "cy", :unlinked))
  expect is_allowed(user, state => state.people.put(("acme", "1"), person)) == (user == "ann")
  expect is_allowed(user, state => state.logins.put(("acme", "1"), login)) == (user == "ann")
}

test "only a firm's administrators load its list, for a month that has begun, and none is removed" {
  user = each("exchange", "ann", "bo")
  load = Load { loaded_at: march.first_day().start_of_day(), loaded_by: user }
  for month in [january, march] {
    expect is_allowed(user, state => state.loads.put(("acme", month, "wire"), load))
      == (user == "ann")
  }

  for (month, wrong) in [
    (YearMonth { year: 2027, month: 4 }, load),
    (march, Load { ..load, loaded_at: Moment.epoch() }),
    (march, Load { ..load, loaded_by: "cy" }),
  ] {
    expect not is_allowed(user, state => state.loads.put(("acme", month, "wire"), wrong))
  }

  expect not is_allowed(user, state => state.loads.remove(("acme", january, "wire")))
}

test "no person or new login is saved under a hidden character" {
  (id, text) = (each("1", "old"), each("E8", "E8\u{200b}"))
  (person, login) =
    (Person { reference: text, name: "Zo\u{200c}ë" }, Login("wire", text, :unlinked))
  expect is_allowed("ann", state => state.people.put(("acme", id), person)) == (text == "E8")
  expect is_allowed("ann", state => state.logins.put(("acme", id), login)) == (text == "E8")
}

test "records that already have a hidden character stay usable" {
  tx = saved_state.fake_tx("ann", march.first_day().start_of_day())
  expect is_allowed("ann", state => {
    editor = state.editor(tx, "acme")
    var login = state.login(editor.viewer, "old")
    (login.first_holder, login.grants) = (:person("old"), [grant("top")])
    state.save_login(editor, tx, "old", login)
  })

  renamed = Person { reference: "\u{feff}E7", name: "Ann Lee" }
  expect not is_allowed("ann", state => state.people.put(("acme", "old"), renamed))
}

test "a closed declaration never changes" {
  expect not is_allowed("ann", state => declare(edit state, january, closed_by: "bo"))
  expect not is_allowed("ann", state => state.declarations.remove(("acme", january)))
}

test "only a firm's administrators close its month, once that has ended" {
  user = each("exchange", "ann", "bo")
  expect is_allowed(user, state => declare(edit state, february)) == (user == "ann")
  expect not is_allowed(user, state => declare(edit state, march))
}

test "a closed month's rules never change" {
  for month in [november, december, january] {
    expect not is_allowed("exchange", state => state.rulebooks.put(month, sample_rulebook()))
  }

  expect not is_allowed("exchange", state => state.rulebooks.remove(november))
  expect is_allowed("exchange", state => state.rulebooks.put(october, sample_rulebook()))
}

test "only a firm's administrators cause its adjustments, and none is changed" {
  user = each("exchange", "ann", "bo")
  expect is_allowed(user, state => add_adjustment(edit state, 1, "2")) == (user == "ann")
  expect not is_allowed(user, state => add_adjustment(edit state, 0, "2"))
  expect not is_allowed(user, state => state.adjustments.remove(("acme", january, 0)))
}
