import ./rulebook { Bundle, Terms }
import ./samples { grant, login_with, march }

// Ann administers Acme, which declares from March. It's now April.
fn acme() -> (State, Editor, Tx) {
  var state = State {}
  for feed in ["top", "depth", "bonds", "swaps"] { state.feeds.put(feed, "A feed") }
  state.vendors.put("wire", "Wire")
  state.firms.put("acme", Firm("Acme", march))
  state.admins.put(("acme", "ann"), Appointment { at: Moment.epoch() })
  tx = saved_state.fake_tx("ann", march.last_day().start_of_day() + 24h)
  editor = state.editor(tx, "acme")
  (state, editor, tx)
}

test "a draft can't close a month that has been corrected since" {
  var (state, editor, tx) = acme()
  draft = state.draft(editor.viewer, march)
  if each(true, false) {
    state.save_login(editor, tx, "1", login_with(:terminal, ["top"]))
  } else {
    state.publish_rules(march, Rulebook(Terms {
      bundles: [Bundle { code: "all", feeds: ["top", "bonds"] }],
    }))
  }

  expect state.close(editor, tx, draft) fails error.Error { status: 409, .. }
  state.close(editor, tx, state.draft(editor.viewer, march))
}

test "changes to later months don't spoil a draft" {
  var (state, editor, tx) = acme()
  draft = state.draft(editor.viewer, march)
  var login = login_with(:terminal, [])
  login.grants.push(grant("top", "04-01"))
  state.save_login(editor, tx, "1", login)
  state.close(editor, tx, draft)
}
