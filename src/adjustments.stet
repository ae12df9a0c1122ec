// The adjustments that bring a closed month's declaration to its corrected count. Each is saved in
// the same change as the correction that caused it.
part of state

const max_adjustments = 1_000_000

// One adjustment can have over a thousand lines, and none is ever removed.
const max_adjustment_lines = 5_000_000

// `login` is the one that was corrected.
pub data Adjustment { made_at: Moment, made_by: Text, login: Text, tally: Tally }

type Adjustments = store.Table<(Text, YearMonth, Int), Adjustment>  // numbered from 0

pub fn State.adjustments_page(
  self,
  viewer: Viewer,
  month: YearMonth,
  paging: Paging,
) -> store.Page<Adjustment> {
  @adjustments.all().under((viewer.firm, month)).page<Adjustment>(
    paging.from,
    paging.limit,
    (_, adjustment) => adjustment,
  )
}

// The sum of a month's adjustments.
pub fn State.adjusted(self, viewer: Viewer, month: YearMonth) -> Tally {
  claim every heading: Heading {
    result.of(heading) == adjusted_by(@adjustments, viewer.firm, month, heading)
  }

  var sum = Tally()
  spec var done: [(Text, YearMonth, Int)] = []
  for row in @adjustments.all().under((viewer.firm, month)) {
    invariant done.all_distinct(key => key)
    invariant every key: (Text, YearMonth, Int) {
      done.has(key)
        == (key.0 == viewer.firm
          and key.1 == month
          and @adjustments.row(key) is not none
          and not _rest.rows_left().has(key))
    }

    invariant every heading: Heading {
      sum.of(heading) == done.sum(key => amount_at(@adjustments, viewer.firm, month, heading, key))
    }

    sum.add_all(row.value().tally)
    spec done = done + [row.key()]
  }

  prove every heading: Heading {
    sum.of(heading) == adjusted_by(@adjustments, viewer.firm, month, heading)
  } by {
    sums_agree(
      done,
      @adjustments.contents().keys(),
      key => amount_at(@adjustments, viewer.firm, month, heading, key),
    )
  }

  sum
}

// Adjusts each closed month whose count changes when the login `was` is replaced by `now`. Returns
// how many lines those adjustments have.
fn State.adjust(edit self, viewer: Viewer, tx: Tx, id: Str, was: Login, now: Login) -> Int {
  claim only_adds_adjustments(old self, self, viewer.firm)
  claim if succeeds {
    @has_adjusted(old @adjustments, viewer.firm, id, was, now, @declarations.contents().keys())
  }

  firm = viewer.firm
  closed = @declarations.all().under(firm).keys()
  var lines = 0
  for at, (_, month) in closed {
    invariant @has_adjusted(old @adjustments, firm, id, was, now, closed[..at])

    tally = @count_change(viewer, id, was, now, month)
    if tally.is_zero() { continue }
    lines += tally.line_count()
    key: (Text, YearMonth, Int) = (firm, month, @next_adjustment(firm, month))
    spec earlier = @adjustments
    @adjustments.insert(key, Adjustment { made_at: tx.now, made_by: tx.user_id, login: id, tally })

    proof one_more_adjustment(earlier, @adjustments, key)
  }

  if lines > 0 { check_quota(@adjustments.count_under(firm), max_adjustments) }
  lines
}

// The number that the month's next adjustment gets. Counting them would give the same, but that's
// slow in a change that has already added many, as a load's has.
fn State.next_adjustment(self, firm: Str, month: YearMonth) -> Int {
  last = @adjustments.all().under((firm, month)).reversed().limit(1).keys().first() else return 0
  last.2 + 1
}

spec fn only_adds_adjustments(before: State, after: State, firm: Str) -> Bool {
  identical(after, State { ..before, adjustments: after.adjustments })
    and every key: (Text, YearMonth, Int) {
      identical(after.adjustments.row(key), before.adjustments.row(key))
        or (before.adjustments.row(key) is none and key.0 == firm)
    }
}

// How the firm's count changes when the login `was` is replaced by `now`.
//
// Only the users who gain or lose a feed through that login can be affected, so this recounts just
// them, and not the whole firm.
fn State.count_change(
  self,
  viewer: Viewer,
  id: Str,
  was: Login,
  now: Login,
  month: YearMonth,
) -> Tally {
  claim every heading: Heading {
    result.of(heading)
      == count_with(@logins, @rulebooks, viewer.firm, id, now, month, heading)
        - count_with(@logins, @rulebooks, viewer.firm, id, was, month, heading)
  }

  (before, after) = (usage_of(id, was, month), usage_of(id, now, month))
  users = @users_affected(viewer, id, before, after)
  spec rest = other_sightings(@logins, viewer.firm, id, month)
  spec earlier = rest + login_sightings(id, was, month)
  spec later = rest + login_sightings(id, now, month)
  spec rules = rules_in_force(@rulebooks, month)
  if users.is_empty() {
    proof headcounts_agree(earlier, later, rules, rules)
    return Tally()
  }

  var counted = Tally(), corrected = Tally()
  for at, user in users {
    invariant every heading: Heading {
      counted.of(heading) == users[..at].sum(it => share(earlier, rules, heading, it))
    }

    invariant every heading: Heading {
      corrected.of(heading) == users[..at].sum(it => share(later, rules, heading, it))
    }

    prove users.has(user) and before.differs_for(after, user)
    prove any holder: Holder { user_for(id, holder) == user }
    elsewhere = @feeds_elsewhere(viewer, id, user, month)
    held_before = elsewhere.union(before.feeds_for(user))
    held_after = elsewhere.union(after.feeds_for(user))
    prove every feed: Code {
      held_before.has(feed) == earlier.has(Sighting { user, feed })
    }

    prove every feed: Code { held_after.has(feed) == later.has(Sighting { user, feed }) }
    proof repeats_are_free(rules, rules, held_before.keys(), feeds_of(earlier, user))
    proof repeats_are_free(rules, rules, held_after.keys(), feeds_of(later, user))
    counted.count_one(user.kind(), @products_for(month, held_before))
    corrected.count_one(user.kind(), @products_for(month, held_after))
  }

  prove every heading: Heading {
    headcount(later, rules, heading) - headcount(earlier, rules, heading)
      == corrected.of(heading) - counted.of(heading)
  } by {
    recount_is_local(users, earlier, later, rules, heading)
  }

  counted.adjustment_to(corrected)
}

// The feeds that one of this login's users has through their other logins.
fn State.feeds_elsewhere(self, viewer: Viewer, id: Str, user: User, month: YearMonth) -> Set<Code> {
  claim if any holder: Holder { user_for(id, holder) == user } {
    every feed: Code {
      result.has(feed)
        == other_sightings(@logins, viewer.firm, id, month).has(Sighting { user, feed })
    }
  }

  var feeds = Set<Code>()
  :person(person) = user else return feeds
  others = @logins_of(viewer, person)
  for at, other in others {
    invariant every feed: Code {
      feeds.has(feed) == any done in others[..at] {
        done != id
          and @logins.row((viewer.firm, done)) is some(login)
          and login.gives(:person(person), feed, month)
      }
    }

    if other == id { continue }
    @add_feeds_through(viewer, other, edit feeds, :person(person), month)
  }

  feeds
}

// This doesn't copy the login, which may have hundreds of changes of holder.
fn State.add_feeds_through(
  self,
  viewer: Viewer,
  id: Str,
  edit feeds: Set<Code>,
  holder: Holder,
  month: YearMonth,
) {
  claim every feed: Code {
    feeds.has(feed)
      == ((old feeds).has(feed)
        or (@logins.row((viewer.firm, id)) is some(login) and login.gives(holder, feed, month)))
  }

  _ = @logins.read((viewer.firm, id), login => login.add_feeds_given(edit feeds, holder, month))
    else panic("the index lists it")
}

// ## Rotas
// A desk on a rota has many users in a month, and each of them has many other desks. Recounting
// them all for each desk would take too long, but few of them really gain or lose a feed.

// Those to recount when the login's usage goes from `before` to `after`. Nobody else's feeds
// change.
fn State.users_affected(self, viewer: Viewer, id: Str, before: Usage, after: Usage) -> List<User> {
  claim result.all_distinct(user => user)
  claim every user in result { before.differs_for(after, user) }
  claim every sighting: Sighting {
    result.has(sighting.user)
      or before.sightings().has(sighting) == after.sightings().has(sighting)
      or other_sightings(@logins, viewer.firm, id, before.month).has(sighting)
  }

  changed = before.users_changed_in(after)
  if changed.size <= 1 { return changed }
  changed.filter(user => not @is_covered(viewer, id, user, before, after))
}

// Whether the user's other logins give them each feed that this one adds or drops. It may miss that
// they do, since it only looks where a load would leave them. That saves logins mostly in the order
// of their ids, so the earlier ones have the feeds that it grants, and the later ones still have
// those that it withdraws.
fn State.is_covered(
  self,
  viewer: Viewer,
  id: Str,
  user: User,
  before: Usage,
  after: Usage,
) -> Bool {
  claim if result {
    every feed: Code {
      sighting = Sighting { user, feed }
      before.sightings().has(sighting) == after.sightings().has(sighting)
        or other_sightings(@logins, viewer.firm, id, before.month).has(sighting)
    }
  }

  :person(person) = user else return false
  (had, has) = (before.feeds_for(user), after.feeds_for(user))
  earlier = @logins.all_with_key(it => it.person, (viewer.firm, person)).before((viewer.firm, id))
  later = @logins.all_with_key(it => it.person, (viewer.firm, person)).after((viewer.firm, id))
  @finds_feeds(viewer, id, earlier.reversed(), person, before.month, has.difference(had))
    and @finds_feeds(viewer, id, later, person, before.month, had.difference(has))
}

type LoginWalk = store.Iter<(Text, Text), Login, store.InMemory, store.ByIndex<(Text, Text)>>

// Whether the person has the `wanted` feeds through those logins, other than `id`. It reads no more
// of them than it has to.
fn State.finds_feeds(
  self,
  viewer: Viewer,
  id: Str,
  take logins: LoginWalk,
  person: Str,
  month: YearMonth,
  wanted: Set<Code>,
) -> Bool {
  claim if result {
    every feed in wanted {
      other_sightings(@logins, viewer.firm, id, month).has(Sighting { user: :person(person), feed })
    }
  }

  if wanted.is_empty() { return true }
  var feeds = Set<Code>()
  for row in take logins {
    invariant every feed in feeds {
      other_sightings(@logins, viewer.firm, id, month).has(Sighting { user: :person(person), feed })
    }

    (_, other) = row.key()
    if other != id {
      @add_feeds_through(viewer, other, edit feeds, :person(person), month)
    }

    if feeds.has_all(wanted) { return true }
  }

  false
}
