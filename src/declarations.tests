import json
import ./model { Counts, model_count, plus }
import ./rulebook { Bundle, WrittenRules }
import ./samples { grant, login_with, march, sample_rules }

// Ann administers Acme, which declares from March and employs Cy. It's now April.
fn acme() -> (State, Editor, Tx) {
  var state = state_listing(["top", "depth", "bonds", "swaps"])
  tx = ann_after(march)
  editor = state.open_firm(tx, "acme", march, ["cy"])
  (state, editor, tx)
}

test "a draft can't close a month that has been corrected since" {
  var (state, editor, tx) = acme()
  draft = state.draft(editor.viewer, march)
  if each(true, false) {
    state.save_login(editor, tx, "1", login_with(:terminal, ["top"]))
  } else {
    state.publish_rules(march, Rulebook(WrittenRules {
      bundles: [Bundle { code: "all", feeds: ["top", "bonds"] }],
    }))
  }

  expect state.close(editor, tx, draft) fails error.Error { status: 409, .. }
  state.close(editor, tx, state.draft(editor.viewer, march))
}

test "changes to later months don't spoil a draft" {
  var (state, editor, tx) = acme()
  draft = state.draft(editor.viewer, march)
  var login = login_with(:terminal, [])
  login.grants.push(grant("top", "04-01"))
  state.save_login(editor, tx, "1", login)
  state.close(editor, tx, draft)
}

// ## Every order of a race
// The store makes its changes one at a time, so a race is just an order of these steps. A close
// takes two of them, and the second takes the draft from the first.

type Step = count(Size) | close(Size) | save(Text, Login) | publish(WrittenRules)

// The state partway through a race, with what the model knows of it.
data Race {
  state: State,
  drafts: Map<Size, Draft> = Map(),
  fresh: Set<Size> = Set(),  // the closers whose drafts are newer than every change
  logins: Map<Text, Login> = Map(),
  rules: WrittenRules = WrittenRules {},
  declared: Counts? = none,
}

fn Race.take_step(edit self, editor: Editor, tx: Tx, step: Step) {
  match step {
    :count(closer) => {
      @drafts[closer] = @state.draft(editor.viewer, march)
      @fresh.add(closer)
    }
    :close(closer) => {
      @state.close(editor, tx, @drafts[closer]) catch error.Error { status: 409, .. } {
        expect @declared is not none or not @fresh.has(closer)
        return
      }

      expect @declared is none
      @declared = model_count(@logins, @rules, march)
    }
    :save(id, login) => {
      @state.save_login(editor, tx, id, login)
      @logins[id] = login
      @fresh.clear()
    }
    :publish(rules) => {
      @state.publish_rules(march, Rulebook(rules)) catch error.Error { status: 409, .. } {
        expect @declared is not none
        return
      }

      expect @declared is none
      @rules = rules
      @fresh.clear()
    }
  }
}

// Tries each order that keeps every caller's own steps in turn, and returns how many there are.
fn try_orders(race: Race, editor: Editor, tx: Tx, callers: [List<Step>]) -> Int {
  if race.declared is some(declared) {
    expect plus(Map(), race.state.declaration(editor.viewer, march).tally.lines()) == declared
    expect plus(declared, race.state.adjusted(editor.viewer, march).lines())
      == model_count(race.logins, race.rules, march)
  }

  if callers.all(steps => steps.is_empty()) { return 1 }
  var orders = 0
  for at, steps in callers {
    if steps.is_empty() { continue }
    var next = copy race, left = copy callers
    next.take_step(editor, tx, left[at].remove(0))
    orders += try_orders(next, editor, tx, left)
  }

  orders
}

test "in every order of two closes, corrections and new rules, the month adds up" {
  set_time_limit(120s)
  (state, editor, tx) = acme()
  var race = Race { state }
  (cy, stray) = (login_with(:person("cy"), ["top"]), Login("wire", "stray", :unlinked))
  race.take_step(editor, tx, :save("1", cy))

  var granted = copy stray, linked = copy stray
  granted.grants = [grant("depth")]
  (linked.first_holder, linked.grants) = (:person("cy"), [grant("depth")])
  race.take_step(editor, tx, :save("2", granted))

  // One of the corrections is undone, so the count can come back to what a draft has.
  orders = try_orders(race, editor, tx, [
    [:count(0), :close(0)],
    [:count(1), :close(1)],
    [:save("2", linked), :save("2", granted)],
    [:save("1", login_with(:person("cy"), ["top", "bonds"]))],
    [:publish(json.decode<WrittenRules>(sample_rules))],
  ])

  expect orders == 5_040
}
