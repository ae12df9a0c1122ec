// Publishing the exchange's rulebooks, and finding the one that applies to a month.
part of state

type Rulebooks = store.Table<YearMonth, Rulebook>  // by the month that each starts

// A rulebook applies until the next one starts.
pub fn State.rules_for(self, month: YearMonth) -> Rulebook {
  claim identical(result, rules_in_force(@rulebooks, month))

  start = @rules_start(month) else return Rulebook.empty()
  @rulebooks.get(start) else panic("the table lists it")
}

// What a user of these feeds is counted for in the month. A load asks this for each of its logins,
// so it doesn't copy the rulebook, which can take a millisecond.
fn State.products_for(self, month: YearMonth, held: Set<Code>) -> Set<Product> {
  claim every product: Product {
    result.has(product) == rules_in_force(@rulebooks, month).is_charged(held.keys(), product)
  }

  start = @rules_start(month) else return Rulebook.empty().products(held)
  @rulebooks.read(start, rules => rules.products(held)) else panic("the table lists it")
}

fn State.rules_start(self, month: YearMonth) -> YearMonth? {
  claim match result {
    some(start) => identical(@rulebooks.row(start), some(rules_in_force(@rulebooks, month)))
    none => identical(rules_in_force(@rulebooks, month), Rulebook.empty())
  }

  @rulebooks.all().through(month).reversed().limit(1).keys().first()
}

// ## Publishing

// New rules for a closed month would change its count, with no adjustment to match.
pub fn State.publish_rules(edit self, month: YearMonth, take rules: Rulebook) {
  claim fails == any key: (Text, YearMonth) {
    (old @declarations).row(key) is not none and would_come_under(old @rulebooks, month, key.1)
  }

  claim if succeeds { identical(@rulebooks.row(month), some(old rules)) }
  claim if succeeds and (old self).adds_up() { @adds_up() }

  if @reaches_closed_month(month) {
    fail error.conflict(
      "A month that a firm has closed would come under those rules.",
      code: "closed",
    )
  }

  @rulebooks.put(month, rules)
  prove every other: YearMonth {
    if not would_come_under(old @rulebooks, month, other) {
      identical(rules_in_force(@rulebooks, other), rules_in_force(old @rulebooks, other))
    }
  }
}

// Whether a month that some firm has closed would come under rules from `start`.
fn State.reaches_closed_month(self, start: YearMonth) -> Bool {
  claim result == any key: (Text, YearMonth) {
    @declarations.row(key) is not none and would_come_under(@rulebooks, start, key.1)
  }

  prove every key: (Text, YearMonth) {
    @declarations.row(key) is none or @declarations.rows_with(it => it.month, key.1).has(key)
  }

  closed = @declarations.all_by(it => it.month).from(start).limit(1).keys()
  prove every key: (Text, YearMonth) {
    if @declarations.row(key) is not none and start <= key.1 {
      closed.size > 0 and closed[0].1 <= key.1
    }
  }

  (firm, first_closed) = closed.first() else return false
  prove @declarations.row((firm, first_closed)) is not none and start <= first_closed
  next_rules = @rulebooks.all().after(start).limit(1).keys().first() else return true
  prove every month: YearMonth {
    would_come_under(@rulebooks, start, month) == (start <= month < next_rules)
  }

  first_closed < next_rules
}

// ## Only for proofs

// Whether each closed month is still under the rules that it was counted under.
spec fn keeps_closed_rules(before: State, after: State) -> Bool {
  every key: (Text, YearMonth) {
    before.declarations.row(key) is none
      or identical(rules_in_force(after.rulebooks, key.1), rules_in_force(before.rulebooks, key.1))
  }
}

// The rulebook that started last, by this month. Before the first one, there are no rules.
spec fn rules_in_force(rulebooks: Rulebooks, month: YearMonth) -> Rulebook {
  opaque

  claim every start: YearMonth {
    if is_latest_start(rulebooks, month, start) { identical(rulebooks.row(start), some(result)) }
  }

  claim (any start: YearMonth { is_latest_start(rulebooks, month, start) })
    or (identical(result, Rulebook.empty())
      and every start: YearMonth { start > month or rulebooks.row(start) is none })

  start = latest_by(month, rulebooks.contents().keys()) else return Rulebook.empty()
  rulebooks.row(start) else Rulebook.empty()
}

spec fn latest_by(month: YearMonth, starts: [YearMonth]) -> YearMonth? {
  claim if result is some(latest) { starts.has(latest) and latest <= month }
  claim every start in starts {
    start > month or (result is some(latest) and start <= latest)
  }

  last = starts.last() else return none
  others = latest_by(month, starts[..starts.size - 1])
  if last <= month and last >= (others else last) { last } else { others }
}

spec fn is_latest_start(rulebooks: Rulebooks, month: YearMonth, start: YearMonth) -> Bool {
  rulebooks.row(start) is not none and would_come_under(rulebooks, start, month)
}

// Whether rules from `start` would apply to the month: it's their own, or a later one before the
// next rules.
spec fn would_come_under(rulebooks: Rulebooks, start: YearMonth, month: YearMonth) -> Bool {
  start <= month and every later: YearMonth {
    if start < later <= month { rulebooks.row(later) is none }
  }
}
