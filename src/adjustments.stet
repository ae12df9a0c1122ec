// The adjustments that bring a closed month's declaration to its corrected count. Each is saved in
// the same change as the correction that caused it.
part of state

const max_adjustments = 1_000_000

// `login` is the one that was corrected.
pub data Adjustment { made_at: Moment, made_by: Text, login: Text, tally: Tally }

type Adjustments = store.Table<(Text, YearMonth, Int), Adjustment>  // numbered from 0

pub fn State.adjustments_page(
  self,
  viewer: Viewer,
  month: YearMonth,
  paging: Paging,
) -> store.Page<Adjustment> {
  @adjustments.all().under((viewer.firm, month)).page<Adjustment>(
    paging.from,
    paging.limit,
    (_, adjustment) => adjustment,
  )
}

// The sum of a month's adjustments.
pub fn State.adjusted(self, viewer: Viewer, month: YearMonth) -> Tally {
  claim every heading: Heading {
    result.of(heading) == adjusted_by(@adjustments, viewer.firm, month, heading)
  }

  var sum = Tally()
  spec var done: [(Text, YearMonth, Int)] = []
  for row in @adjustments.all().under((viewer.firm, month)) {
    invariant done.all_distinct(key => key)
    invariant every key: (Text, YearMonth, Int) {
      done.has(key)
        == (key.0 == viewer.firm
          and key.1 == month
          and @adjustments.row(key) is not none
          and not _rest.rows_left().has(key))
    }

    invariant every heading: Heading {
      sum.of(heading) == done.sum(key => amount_at(@adjustments, viewer.firm, month, heading, key))
    }

    sum.add_all(row.value().tally)
    spec done = done + [row.key()]
  }

  prove every heading: Heading {
    sum.of(heading) == adjusted_by(@adjustments, viewer.firm, month, heading)
  } by {
    sums_agree(
      done,
      @adjustments.contents().keys(),
      key => amount_at(@adjustments, viewer.firm, month, heading, key),
    )
  }

  sum
}

// Adjusts each closed month whose count changes when the login `was` is replaced by `now`.
fn State.adjust(edit self, viewer: Viewer, tx: Tx, id: Str, was: Login, now: Login) {
  claim only_adds_adjustments(old self, self, viewer.firm)
  claim if succeeds {
    @has_adjusted(old @adjustments, viewer.firm, id, was, now, @declarations.contents().keys())
  }

  firm = viewer.firm
  closed = @declarations.all().under(firm).keys()
  for at, (_, month) in closed {
    invariant @has_adjusted(old @adjustments, firm, id, was, now, closed[..at])

    tally = @count_change(viewer, id, was, now, month)
    if tally.is_zero() { continue }
    check_quota(@adjustments.count_under(firm) + 1, max_adjustments)
    key: (Text, YearMonth, Int) = (firm, month, @adjustments.count_under((firm, month)))
    spec earlier = @adjustments
    @adjustments.insert(key, Adjustment { made_at: tx.now, made_by: tx.user_id, login: id, tally })

    proof one_more_adjustment(earlier, @adjustments, key)
  }
}

spec fn only_adds_adjustments(before: State, after: State, firm: Str) -> Bool {
  identical(after, State { ..before, adjustments: after.adjustments })
    and every key: (Text, YearMonth, Int) {
      identical(after.adjustments.row(key), before.adjustments.row(key))
        or (before.adjustments.row(key) is none and key.0 == firm)
    }
}

// How the firm's count changes when the login `was` is replaced by `now`.
//
// Only that login's users can be affected, so this recounts them with their other logins, and not
// the whole firm. Anyone else who held one of those may be counted incompletely, but in the same
// way on both sides.
fn State.count_change(
  self,
  viewer: Viewer,
  id: Str,
  was: Login,
  now: Login,
  month: YearMonth,
) -> Tally {
  claim every heading: Heading {
    result.of(heading)
      == count_with(@logins, @rulebooks, viewer.firm, id, now, month, heading)
        - count_with(@logins, @rulebooks, viewer.firm, id, was, month, heading)
  }

  spec rest = other_sightings(@logins, viewer.firm, id, month)
  spec lost = login_sightings(id, was, month)
  spec gained = login_sightings(id, now, month)
  var before = usage_of(id, was, month), after = usage_of(id, now, month)
  if before == after {
    proof equal_usages_agree(before, after)
    spec rules = rules_in_force(@rulebooks, month)
    proof headcounts_agree(rest + lost, rest + gained, rules, rules)
    return Tally()
  }

  others = @neighbors(viewer, id, before.by_user.keys() + after.by_user.keys())
  spec var near: [Sighting] = []
  for other in others {
    invariant have_same_members(before.sightings(), near + lost)
    invariant have_same_members(after.sightings(), near + gained)
    invariant every sighting in near { rest.has(sighting) }
    invariant every done: Text {
      if others.has(done)
          and not _rest.has(done)
          and @logins.row((viewer.firm, done)) is some(login) {
        every sighting in login_sightings(done, login, month) { near.has(sighting) }
      }
    }

    login = @logins.get((viewer.firm, other)) else panic("the index lists it")
    before.add_login(other, login)
    after.add_login(other, login)
    spec near = near + login_sightings(other, login, month)
  }

  rules = @rules_for(month)
  prove every sighting in rest {
    near.has(sighting) or every changed in lost + gained { changed.user != sighting.user }
  }

  proof headcounts_agree(before.sightings(), near + lost, rules, rules)
  proof headcounts_agree(after.sightings(), near + gained, rules, rules)
  prove every heading: Heading {
    headcount(rest + gained, rules, heading) - headcount(rest + lost, rules, heading)
      == headcount(near + gained, rules, heading) - headcount(near + lost, rules, heading)
  } by {
    recount_is_local(rest, near, lost, gained, rules, heading)
  }

  before.count(rules).adjustment_to(after.count(rules))
}

// The ids of the logins, other than this one, that any of these users has held.
fn State.neighbors(self, viewer: Viewer, id: Str, users: [User]) -> Set<Text> {
  claim not result.has(id)
  claim every other: Text {
    every person: Text {
      if other != id
          and users.has(:person(person))
          and @logins.row((viewer.firm, other)) is some(login)
          and login.holders().has(:person(person)) {
        result.has(other)
      }
    }
  }

  var others = Set<Text>()
  for user in users {
    if user is :person(person) { others.extend(@logins_of(viewer, person)) }
  }

  others.swap_remove(id)
  others
}
