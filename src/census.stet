// What a month's count has to be, written only for proofs. It starts from a flat list of who may
// see what. The helpers that it shares with the code, such as `user_for`, have claims of their own.
import time { YearMonth }
import ./login { Holder, Login }
import ./names { Code }
import ./rulebook { repeats_are_free, Rulebook }
import ./sums { sums_agree }
import ./tally { Heading }
import ./usage { User, user_for }

// A user may see a feed at some time in the month. A list of these may have repeats.
pub data Sighting { user: User, feed: Code }

pub spec fn login_sightings(id: Str, login: Login, month: YearMonth) -> [Sighting] {
  opaque

  claim every sighting: Sighting {
    result.has(sighting) == any holder in login.holders() {
      user_for(id, holder) == sighting.user and login.gives(holder, sighting.feed, month)
    }
  }

  login.holders().flat_map(holder => holder_sightings(user_for(id, holder), login, holder, month))
}

spec fn holder_sightings(user: User, login: Login, holder: Holder, month: YearMonth) -> [Sighting] {
  opaque

  claim every sighting: Sighting {
    result.has(sighting) == (sighting.user == user and login.gives(holder, sighting.feed, month))
  }

  login.grants
    .filter(grant => login.gives(holder, grant.feed, month))
    .map(grant => Sighting { user, feed: grant.feed })
}

// The number of different users who are charged under this heading.
pub spec fn headcount(sightings: [Sighting], rules: Rulebook, heading: Heading) -> Int {
  users_in(sightings).sum(user => share(sightings, rules, heading, user))
}

// What one user adds to a line, which is never more than 1.
pub spec fn share(sightings: [Sighting], rules: Rulebook, heading: Heading, user: User) -> Int {
  Int(user.kind() == heading.kind and rules.is_charged(feeds_of(sightings, user), heading.product))
}

spec fn users_in(sightings: [Sighting]) -> [User] {
  claim result.all_distinct(user => user)
  claim every user: User {
    result.has(user) == any sighting in sightings { sighting.user == user }
  }

  last = sightings.last() else return []
  earlier = users_in(sightings[..sightings.size - 1])
  if earlier.has(last.user) { earlier } else { earlier + [last.user] }
}

pub spec fn feeds_of(sightings: [Sighting], user: User) -> [Code] {
  opaque

  claim every feed: Code { result.has(feed) == sightings.has(Sighting { user, feed }) }

  sightings.filter(sighting => sighting.user == user).map(sighting => sighting.feed)
}

// Any list that has each user once will do for a headcount, whoever else it has.
pub proof fn count_by_roll(roll: [User], sightings: [Sighting], rules: Rulebook, heading: Heading) {
  require roll.all_distinct(user => user)
  require every sighting in sightings { roll.has(sighting.user) }
  claim headcount(sightings, rules, heading)
    == roll.sum(user => share(sightings, rules, heading, user))

  sums_agree(users_in(sightings), roll, user => share(sightings, rules, heading, user))
}

// A headcount goes only by who may see what, and not by how many grants or vendors say so.
pub proof fn headcounts_agree(a: [Sighting], b: [Sighting], rules: Rulebook, same: Rulebook) {
  require rules == same and have_same_members(a, b)
  claim every heading: Heading { headcount(a, rules, heading) == headcount(b, same, heading) } by {
    count_by_roll(users_in(a), b, same, heading)
    prove every user in users_in(a) {
      share(a, rules, heading, user) == share(b, same, heading, user)
    } by {
      repeats_are_free(rules, same, feeds_of(a, user), feeds_of(b, user))
    }
  }
}

pub spec fn have_same_members(a: [Sighting], b: [Sighting]) -> Bool {
  every sighting: Sighting { a.has(sighting) == b.has(sighting) }
}

// To find how a count changes, it's enough to recount a `roll` of the users whose feeds change.
pub proof fn recount_is_local(
  roll: [User],
  was: [Sighting],
  now: [Sighting],
  rules: Rulebook,
  heading: Heading,
) {
  require roll.all_distinct(user => user)
  require every sighting: Sighting {
    roll.has(sighting.user) or was.has(sighting) == now.has(sighting)
  }

  claim headcount(now, rules, heading) - headcount(was, rules, heading)
    == roll.sum(user => share(now, rules, heading, user))
      - roll.sum(user => share(was, rules, heading, user))

  everyone = users_in(was + now)
  count_by_roll(everyone, now, rules, heading)
  count_by_roll(everyone, was, rules, heading)
  prove every user: User {
    (roll.has(user) and everyone.has(user))
      or share(now, rules, heading, user) == share(was, rules, heading, user)
  } by {
    if not (roll.has(user) and everyone.has(user)) { shares_agree(now, was, rules, heading, user) }
  }

  sums_agree(
    everyone,
    roll,
    user => share(now, rules, heading, user) - share(was, rules, heading, user),
  )
}

proof fn shares_agree(a: [Sighting], b: [Sighting], rules: Rulebook, heading: Heading, user: User) {
  require every feed: Code {
    a.has(Sighting { user, feed }) == b.has(Sighting { user, feed })
  }

  claim share(a, rules, heading, user) == share(b, rules, heading, user)

  repeats_are_free(rules, rules, feeds_of(a, user), feeds_of(b, user))
}
