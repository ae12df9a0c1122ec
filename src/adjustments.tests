import random
import ./model { model_count, plus }

test "whatever is corrected, a declaration stays put and its adjustments reach the model's count" (
  seed: u64,
) {
  var rng = random.new(seed), state = State {}, logins = Map<Text, Login>()
  months = YearMonth { year: 2027, month: 1 }.through(YearMonth { year: 2027, month: 4 })
  tx = saved_state.fake_tx("admin", months[3].last_day().start_of_day() + 24h)
  for feed in model.feeds { state.feeds.put(feed, "A feed") }
  state.vendors.put("wire", "Wire")
  state.firms.put("acme", Firm("Acme", months[0]))
  state.admins.put(("acme", "admin"), Appointment { at: tx.now })
  editor = state.editor(tx, "acme")
  viewer = editor.viewer
  for id in model.people {
    state.save_person(editor, id, Person { reference: id, name: id })
  }

  (early, late) = (model.random_terms(edit rng), model.random_terms(edit rng))
  state.publish_rules(months[0], Rulebook(early))
  state.publish_rules(months[2], Rulebook(late))
  terms = [early, early, late, late]

  var declared = List<model.Counts>()
  for step in 1..=50 {
    id = model.random_change(edit rng, edit logins, "{step}")
    state.save_login(editor, tx, id, logins[id])
    if step % 10 == 0 and declared.size < months.size {
      month = months[declared.size]
      state.close(editor, tx, state.draft(viewer, month))
      declared.push(model_count(logins, terms[declared.size], month))
    }

    for at, counts in declared {
      month = months[at]
      corrected = model_count(logins, terms[at], month)
      expect plus(Map(), state.declaration(viewer, month).tally.lines()) == counts
      expect plus(counts, state.adjusted(viewer, month).lines()) == corrected
      expect plus(Map(), state.count(viewer, month).lines()) == corrected
    }
  }

  expect state.firm(viewer).grant_count == logins.values().sum(login => login.grants.size)
}
