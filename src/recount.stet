// How much a change to one login changes a month's count.
part of state

// How the firm's count changes when the login `was` is replaced by `now`.
//
// Only the users who gain or lose a feed through that login can be affected, so this recounts just
// them, and not the whole firm.
fn State.count_change(
  self,
  viewer: Viewer,
  id: Str,
  was: Login,
  now: Login,
  month: YearMonth,
) -> Tally {
  claim every heading: Heading {
    result.of(heading)
      == count_with(@logins, @rulebooks, viewer.firm, id, now, month, heading)
        - count_with(@logins, @rulebooks, viewer.firm, id, was, month, heading)
  }

  (before, after) = (usage_of(id, was, month), usage_of(id, now, month))
  users = @users_affected(viewer, id, before, after)
  spec rest = other_sightings(@logins, viewer.firm, id, month)
  spec earlier = rest + login_sightings(id, was, month)
  spec later = rest + login_sightings(id, now, month)
  spec rules = rules_in_force(@rulebooks, month)
  if users.is_empty() {
    proof headcounts_agree(earlier, later, rules, rules)
    return Tally()
  }

  var counted = Tally(), corrected = Tally()
  for at, user in users {
    invariant every heading: Heading {
      counted.of(heading) == users[..at].sum(it => share(earlier, rules, heading, it))
    }

    invariant every heading: Heading {
      corrected.of(heading) == users[..at].sum(it => share(later, rules, heading, it))
    }

    prove users.has(user) and before.differs_for(after, user)
    prove any holder: Holder { user_for(id, holder) == user }
    elsewhere = @feeds_elsewhere(viewer, id, user, month)
    held_before = elsewhere.union(before.feeds_for(user))
    held_after = elsewhere.union(after.feeds_for(user))
    prove every feed: Code {
      held_before.has(feed) == earlier.has(Sighting { user, feed })
    }

    prove every feed: Code { held_after.has(feed) == later.has(Sighting { user, feed }) }
    proof repeats_are_free(rules, rules, held_before.keys(), feeds_of(earlier, user))
    proof repeats_are_free(rules, rules, held_after.keys(), feeds_of(later, user))
    counted.count_one(user.kind(), @products_for(month, held_before))
    corrected.count_one(user.kind(), @products_for(month, held_after))
  }

  prove every heading: Heading {
    headcount(later, rules, heading) - headcount(earlier, rules, heading)
      == corrected.of(heading) - counted.of(heading)
  } by {
    recount_is_local(users, earlier, later, rules, heading)
  }

  counted.adjustment_to(corrected)
}

// Those to recount when the login's usage goes from `before` to `after`. Nobody else's feeds
// change.
//
// A desk on a rota has many users in a month, and each has many other desks. Few of them really
// gain or lose a feed, and ruling the rest out is much quicker than recounting them. A lone user
// usually does gain or lose one, so trying to rule them out would only add to the work.
fn State.users_affected(self, viewer: Viewer, id: Str, before: Usage, after: Usage) -> List<User> {
  claim result.all_distinct(user => user)
  claim every user in result { before.differs_for(after, user) }
  claim every sighting: Sighting {
    result.has(sighting.user)
      or before.sightings().has(sighting) == after.sightings().has(sighting)
      or other_sightings(@logins, viewer.firm, id, before.month).has(sighting)
  }

  changed = before.users_changed_in(after)
  if changed.size <= 1 { return changed }
  changed.filter(user => not @is_covered(viewer, id, user, before, after))
}

// Whether the user's other logins give them each feed that this one adds or drops. It may miss that
// they do, which only costs a recount.
//
// It looks just where a load leaves those feeds. A load saves logins mostly in the order of their
// ids (`State.changes_due`), so the earlier ones already have the feeds that it grants, and the
// later ones still have those that it withdraws.
fn State.is_covered(
  self,
  viewer: Viewer,
  id: Str,
  user: User,
  before: Usage,
  after: Usage,
) -> Bool {
  claim if result {
    every feed: Code {
      sighting = Sighting { user, feed }
      before.sightings().has(sighting) == after.sightings().has(sighting)
        or other_sightings(@logins, viewer.firm, id, before.month).has(sighting)
    }
  }

  :person(person) = user else return false
  (had, has) = (before.feeds_for(user), after.feeds_for(user))
  (added, dropped) = (has.difference(had), had.difference(has))
  earlier = @held_by(viewer, person).before((viewer.firm, id)).reversed()
  later = @held_by(viewer, person).after((viewer.firm, id))
  @feeds_through(viewer, earlier, id, person, before.month, enough: added).has_all(added)
    and @feeds_through(viewer, later, id, person, before.month, enough: dropped).has_all(dropped)
}

// The feeds that one of this login's users has through their other logins.
fn State.feeds_elsewhere(self, viewer: Viewer, id: Str, user: User, month: YearMonth) -> Set<Code> {
  claim if any holder: Holder { user_for(id, holder) == user } {
    every feed: Code {
      result.has(feed)
        == other_sightings(@logins, viewer.firm, id, month).has(Sighting { user, feed })
    }
  }

  :person(person) = user else return Set()
  @feeds_through(viewer, @held_by(viewer, person), id, person, month)
}

// The feeds that the person has in the month through those logins, other than `id`. If some are
// `enough`, it reads no further once it has found them.
fn State.feeds_through(
  self,
  viewer: Viewer,
  take logins: LoginWalk,
  id: Str,
  person: Str,
  month: YearMonth,
  enough: read Set<Code>? = none,
) -> Set<Code> {
  proved require is_whole_walk(logins, @logins, viewer.firm)
  spec rows = (old logins).rows_left()
  claim every feed in result {
    other_sightings(@logins, viewer.firm, id, month).has(Sighting { user: :person(person), feed })
  }

  // It only misses any if it stops early.
  claim enough is not none or every other: Text {
    if other != id and rows.has((viewer.firm, other)) {
      gives_only(@logins, (viewer.firm, other), person, month, result)
    }
  }

  var feeds = Set<Code>()
  if enough is some(wanted) and wanted.is_empty() { return feeds }
  for row in take logins {
    invariant every feed in feeds {
      other_sightings(@logins, viewer.firm, id, month).has(Sighting { user: :person(person), feed })
    }

    invariant every other: Text {
      key: (Text, Text) = (viewer.firm, other)
      if other != id and rows.has(key) and not _rest.rows_left().has(key) {
        gives_only(@logins, key, person, month, feeds)
      }
    }

    (_, other) = row.key()
    if other == id { continue }
    proof other_login_is_sighted(@logins, viewer.firm, id, other, row.value(), person, month)

    // This doesn't copy the login, which may have hundreds of changes of holder.
    row.read(login => login.add_feeds_given(edit feeds, :person(person), month))
    if enough is some(wanted) and feeds.has_all(wanted) { break }
  }

  feeds
}
