// The adjustments that bring a closed month's declaration to its corrected count. Each is saved in
// the same change as the correction that caused it.
part of state

const max_adjustments = 1_000_000

// `login` is the one that was corrected.
pub data Adjustment { made_at: Moment, made_by: Text, login: Text, tally: Tally }

pub fn State.adjustments_page(
  self,
  viewer: Viewer,
  month: YearMonth,
  paging: Paging,
) -> store.Page<Adjustment> {
  @adjustments.all().under((viewer.firm, month)).page<Adjustment>(
    paging.from,
    paging.limit,
    (_, adjustment) => adjustment,
  )
}

// The sum of a month's adjustments.
pub fn State.adjusted(self, viewer: Viewer, month: YearMonth) -> Tally {
  var sum = Tally()
  for row in @adjustments.all().under((viewer.firm, month)) { sum.add_all(row.value().tally) }
  sum
}

// Adjusts each closed month whose count changes when the login `was` is replaced by `now`.
fn State.adjust(edit self, viewer: Viewer, tx: Tx, id: Str, was: Login, now: Login) {
  claim only_adds_adjustments(old self, self, viewer.firm)

  firm = viewer.firm
  for (_, month) in @declarations.all().under(firm).keys() {
    tally = @count_change(viewer, id, usage_of(id, was, month), usage_of(id, now, month))
    if tally.is_zero() { continue }
    check_quota(@adjustments.count_under(firm) + 1, max_adjustments)
    number = @adjustments.count_under((firm, month))
    @adjustments.insert((firm, month, number), Adjustment {
      made_at: tx.now,
      made_by: tx.user_id,
      login: id,
      tally,
    })
  }
}

spec fn only_adds_adjustments(before: State, after: State, firm: Str) -> Bool {
  identical(after, State { ..before, adjustments: after.adjustments })
    and every key: (Text, YearMonth, Int) {
      identical(after.adjustments.row(key), before.adjustments.row(key))
        or (before.adjustments.row(key) is none and key.0 == firm)
    }
}

// How the firm's count changes when one login's usage goes from `was` to `now`.
//
// Only that login's users can be affected, so this recounts them with their other logins, and not
// the whole firm. Anyone else who held one of those may be counted incompletely, but in the same
// way on both sides.
fn State.count_change(self, viewer: Viewer, id: Str, take was: Usage, take now: Usage) -> Tally {
  if was == now { return Tally() }
  var others = Set<Text>()
  for user in was.by_user.keys() + now.by_user.keys() {
    if user is :person(person) { others.extend(@logins_of(viewer, person)) }
  }

  others.swap_remove(id)
  for other in others {
    login = @logins.get((viewer.firm, other)) else panic("the index lists it")
    was.add_login(other, login)
    now.add_login(other, login)
  }

  rules = @rules_for(now.month)
  was.count(rules).adjustment_to(now.count(rules))
}
