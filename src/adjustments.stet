// The adjustments that bring a closed month's declaration to its corrected count. Each is saved in
// the same change as the correction that caused it.
part of state

const max_adjustments = 1_000_000

// One adjustment can have over a thousand lines, and none is ever removed.
const max_adjustment_lines = 5_000_000

// `login` is the one that was corrected.
pub data Adjustment { made_at: Moment, made_by: Text, login: Text, tally: Tally }

type Adjustments = store.Table<(Text, YearMonth, Int), Adjustment>  // numbered from 0

pub fn State.adjustments_page(
  self,
  viewer: Viewer,
  month: YearMonth,
  paging: Paging,
) -> store.Page<Adjustment> {
  @adjustments.all().under((viewer.firm, month)).page<Adjustment>(
    paging.from,
    paging.limit,
    (_, adjustment) => adjustment,
  )
}

// The sum of a month's adjustments.
pub fn State.adjusted(self, viewer: Viewer, month: YearMonth) -> Tally {
  claim every heading: Heading {
    result.of(heading) == adjusted_by(@adjustments, viewer.firm, month, heading)
  }

  var sum = Tally()
  spec var done: [(Text, YearMonth, Int)] = []
  for row in @adjustments.all().under((viewer.firm, month)) {
    invariant done.all_distinct(key => key)
    invariant every key: (Text, YearMonth, Int) {
      done.has(key)
        == (key.0 == viewer.firm
          and key.1 == month
          and @adjustments.row(key) is not none
          and not _rest.rows_left().has(key))
    }

    invariant every heading: Heading {
      sum.of(heading) == done.sum(key => amount_at(@adjustments, viewer.firm, month, heading, key))
    }

    sum.add_all(row.value().tally)
    spec done = done + [row.key()]
  }

  prove every heading: Heading {
    sum.of(heading) == adjusted_by(@adjustments, viewer.firm, month, heading)
  } by {
    sums_agree(
      done,
      @adjustments.contents().keys(),
      key => amount_at(@adjustments, viewer.firm, month, heading, key),
    )
  }

  sum
}

// How many adjustments each closed month has, oldest first.
fn State.adjustment_counts(self, viewer: Viewer) -> List<(YearMonth, Int)> {
  @declarations.all().under(viewer.firm).keys().map(key => (key.1, @next_adjustment(key.0, key.1)))
}

// What each closed month's adjustments have added since it had that many, unless that's nothing.
// They stay in the order of `counts`.
fn State.adjusted_since(self, viewer: Viewer, counts: [(YearMonth, Int)]) -> Map<YearMonth, Tally> {
  var sums = Map<YearMonth, Tally>()
  for (month, count) in counts {
    var sum = Tally()
    for row in @adjustments.all().under((viewer.firm, month)).from((viewer.firm, month, count)) {
      sum.add_all(row.value().tally)
    }

    if not sum.is_zero() { sums[month] = sum }
  }

  sums
}

// Adjusts each closed month whose count changes when the login `was` is replaced by `now`. Returns
// how many lines those adjustments have.
fn State.adjust(edit self, viewer: Viewer, tx: Tx, id: Str, was: Login, now: Login) -> Int {
  claim only_adds_adjustments(old self, self, viewer.firm)
  claim if succeeds {
    @has_adjusted(old @adjustments, viewer.firm, id, was, now, @declarations.contents().keys())
  }

  firm = viewer.firm
  closed = @declarations.all().under(firm).keys()
  var lines = 0
  for at, (_, month) in closed {
    invariant @has_adjusted(old @adjustments, firm, id, was, now, closed[..at])

    tally = @count_change(viewer, id, was, now, month)
    if tally.is_zero() { continue }
    lines += tally.line_count()
    key: (Text, YearMonth, Int) = (firm, month, @next_adjustment(firm, month))
    spec earlier = @adjustments
    @adjustments.insert(key, Adjustment { made_at: tx.now, made_by: tx.user_id, login: id, tally })

    proof one_more_adjustment(earlier, @adjustments, key)
  }

  if lines > 0 { check_quota(@adjustments.count_under(firm), max_adjustments) }
  lines
}

// The number that the month's next adjustment gets. Counting them would give the same, but that's
// slow in a change that has already added many, as a load's has.
fn State.next_adjustment(self, firm: Str, month: YearMonth) -> Int {
  last = @adjustments.all().under((firm, month)).reversed().limit(1).keys().first() else return 0
  last.2 + 1
}

spec fn only_adds_adjustments(before: State, after: State, firm: Str) -> Bool {
  identical(after, State { ..before, adjustments: after.adjustments })
    and every key: (Text, YearMonth, Int) {
      identical(after.adjustments.row(key), before.adjustments.row(key))
        or (before.adjustments.row(key) is none and key.0 == firm)
    }
}
