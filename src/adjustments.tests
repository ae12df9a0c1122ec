import random
import ./model { Counts, model_count, pick, plus, model_rules_for }
import ./rulebook { WrittenRules }

// One firm in the test, with what the model knows of it.
data Books {
  editor: Editor,
  logins: Map<Text, Login> = Map(),
  declared: List<Counts> = [],
  drafts: List<Draft> = [],
}

// The firms use the same ids for their people and logins, and one's own id begins with the other's.
test "whatever is corrected, a declaration stays put and its adjustments reach the model's count" (
  seed: u64,
) {
  set_time_limit(120s)
  var rng = random.new(seed)
  var state = state_listing(model.feeds)
  var published = Map<YearMonth, WrittenRules>()
  months = YearMonth { year: 2027, month: 1 }.through(YearMonth { year: 2027, month: 4 })
  tx = ann_after(months[3])
  var firms = List<Books>()
  for id in ["acme", "acme2"] {
    firms.push(Books { editor: state.open_firm(tx, id, months[0], model.people) })
  }

  for step in 1..=100 {
    if step <= 2 or rng.below(10) == 0 {
      (start, rules) = (pick(edit rng, months), model.random_rules(edit rng))
      if firms.any(firm => months[..firm.declared.size].has(start)) {
        expect state.publish_rules(start, Rulebook(rules)) fails error.Error { status: 409, .. }
      } else {
        state.publish_rules(start, Rulebook(rules))
        published[start] = rules
      }
    }

    edit firm = firms[step % 2]
    viewer = firm.editor.viewer
    id = model.random_change(edit rng, edit firm.logins, "{step}")
    state.save_login(firm.editor, tx, id, firm.logins[id])

    // Each close tries every draft so far, oldest first. The newest has to work, if no other does.
    if months.get(firm.declared.size) is some(month) {
      firm.drafts.push(state.draft(viewer, month))
      if step % 20 < 2 and step > 2 {
        expect firm.drafts.count(draft => has_closed(edit state, firm.editor, tx, draft)) == 1
        firm.declared.push(model_count(firm.logins, model_rules_for(published, month), month))
      }
    }

    for books in firms { expect_books_match(state, books, published, months) }
  }
}

// The firms begin in different months, so there are often open months between closed ones.
test "rules are refused exactly if a closed month would come under them" (seed: u64) {
  var rng = random.new(seed)
  var state = state_listing(model.feeds)
  var published = Map<YearMonth, WrittenRules>()
  months = YearMonth { year: 2026, month: 7 }.through(YearMonth { year: 2027, month: 6 })
  tx = ann_after(months[11])
  var editors = List<Editor>(), closed = Map<YearMonth, WrittenRules>()
  for id in ["acme", "bell", "cole"] {
    editors.push(state.open_firm(tx, id, pick(edit rng, months), model.people))
  }

  for _ in 0..30 {
    editor = pick(edit rng, editors)
    open = state.firm(editor.viewer).open_month
    if rng.below(4) == 0 and months.has(open) {
      state.close(editor, tx, state.draft(editor.viewer, open))
      closed[open] = model_rules_for(published, open)
    }

    (start, rules) = (pick(edit rng, months), model.random_rules(edit rng))
    if closed.any(
      (month, _) => start <= month and not published.any((next, _) => start < next <= month)
    ) {
      expect state.publish_rules(start, Rulebook(rules)) fails error.Error { status: 409, .. }
    } else {
      state.publish_rules(start, Rulebook(rules))
      published[start] = rules
    }

    for month, counted_under in closed { expect state.rules_for(month) == Rulebook(counted_under) }
  }
}

fn has_closed(edit state: State, editor: Editor, tx: Tx, draft: Draft) -> Bool {
  state.close(editor, tx, draft) catch error.Error { status: 409, .. } { return false }
  true
}

fn expect_books_match(
  state: State,
  books: Books,
  published: Map<YearMonth, WrittenRules>,
  months: [YearMonth],
) {
  viewer = books.editor.viewer
  for at, counts in books.declared {
    month = months[at]
    corrected = model_count(books.logins, model_rules_for(published, month), month)
    expect plus(Map(), state.declaration(viewer, month).tally.lines()) == counts
    expect plus(counts, state.adjusted(viewer, month).lines()) == corrected
    expect plus(Map(), state.count(viewer, month).lines()) == corrected
  }

  expect state.firm(viewer).grant_count == books.logins.values().sum(login => login.grants.size)
}

// How many lines it takes to get from one count to the other.
fn lines_between(one: Counts, other: Counts) -> Int {
  Set.of(one.keys() + other.keys()).count(label => one.get(label) != other.get(label))
}

test "a correction is refused exactly if its lines would take the firm over its quota" (seed: u64) {
  var rng = random.new(seed), state = state_listing(model.feeds)
  months = YearMonth { year: 2027, month: 1 }.through(YearMonth { year: 2027, month: 4 })
  tx = ann_after(months[3])
  rules = model.random_rules(edit rng)
  state.publish_rules(months[0], Rulebook(rules))
  editor = state.open_firm(tx, "acme", months[0], model.people)
  var logins = Map<Text, Login>()
  for month in months { state.close(editor, tx, state.draft(editor.viewer, month)) }

  room = rng.below(40)
  expect state.firms.update("acme", firm => { firm.adjustment_lines = max_adjustment_lines - room })
  for step in 0..40 {
    var next = copy state, corrected = copy logins
    id = model.random_change(edit rng, edit corrected, "{step}")
    kept = state.adjustments.all().values().sum(adjustment => adjustment.tally.lines().size)
    needed = months.sum(month => {
      lines_between(model_count(logins, rules, month), model_count(corrected, rules, month))
    })

    if kept + needed > room {
      expect next.save_login(editor, tx, id, corrected[id]) fails error.Error { status: 409, .. }
    } else {
      next.save_login(editor, tx, id, corrected[id])
      (state, logins) = (next, corrected)
    }
  }
}
