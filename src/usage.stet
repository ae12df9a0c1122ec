// Who may see which feeds in one month, and how many chargeable users that makes.
import json { Json }
import time { YearMonth }
import ./census { count_by_roll, feeds_of, headcount, login_sightings, share, Sighting }
import ./login { Grant, Holder, Login }
import ./names { Code }
import ./rulebook { Product, repeats_are_free, Rulebook }
import ./tally { Heading, Kind, Tally }

// The unit that's counted. `person` holds a person's id, so their logins count together. The others
// hold a login's id, since nothing says that two such logins have the same user.
pub type User = person(Text) | unlinked(Text) | terminal(Text) | program(Text)
pub User is Json

pub fn user_for(login_id: Str, holder: Holder) -> User {
  match holder {
    :person(id) => :person(id)
    :unlinked => :unlinked(login_id)
    :terminal => :terminal(login_id)
    :program => :program(login_id)
  }
}

// One person's logins make one user, and no other two logins do.
pub proof fn only_a_person_joins_logins(id: Str, holder: Holder, other_id: Str, other: Holder) {
  claim (user_for(id, holder) == user_for(other_id, other))
    == (holder == other and (holder is :person(_) or id == other_id))
}

// Only a login that's marked as a terminal or a program is counted apart from people.
pub proof fn marks_set_the_kind(id: Str, holder: Holder) {
  claim (user_for(id, holder).kind() == :terminal) == (holder == :terminal)
  claim (user_for(id, holder).kind() == :program) == (holder == :program)
}

pub fn User.kind(self) -> Kind {
  match self {
    :person(_) | :unlinked(_) => :person
    :terminal(_) => :terminal
    :program(_) => :program
  }
}

// No two users have the same key, and it's safe in a URL.
pub fn User.sort_key(self) -> Text {
  match self {
    :person(id) => "person-{id}"
    :unlinked(id) => "unlinked-{id}"
    :terminal(id) => "terminal-{id}"
    :program(id) => "program-{id}"
  }
}

// One grant through which a user may see a feed. If it `is_in_term` on one of their days, then no
// withdrawal takes it from them in that month.
pub data Access { login: Text, grant: Text, feed: Code, is_in_term: Bool }

// A grant can have 31 users in a month, so those with the same Access share one copy.
pub type SharedAccess = Frozen<Access>

pub fn feeds_in(accesses: [SharedAccess]) -> Set<Code> {
  claim every feed: Code {
    result.has(feed) == any access in accesses { access.feed == feed }
  }

  Set.of(accesses.map(access => access.feed))
}

pub type Usage {
  pub readonly month: YearMonth,
  pub readonly by_user: Map<User, List<SharedAccess>> = Map(),
}

pub fn Usage.new(month: YearMonth) -> Usage { Usage { month } }

spec fn Usage.sees(self, user: User, feed: Code) -> Bool {
  @by_user.get(user) is some(accesses) and any access in accesses { access.feed == feed }
}

pub spec fn Usage.sightings(self) -> [Sighting] {
  opaque

  claim every sighting: Sighting { result.has(sighting) == @sees(sighting.user, sighting.feed) }

  @by_user.entry_list().flat_map(entry => {
    entry.value.map(access => Sighting { user: entry.key, feed: access.feed })
  })
}

pub proof fn equal_usages_agree(a: Usage, b: Usage) {
  claim if a == b {
    every sighting: Sighting { a.sightings().has(sighting) == b.sightings().has(sighting) }
  }
}

pub fn Usage.feeds_for(self, user: User) -> Set<Code> {
  claim every feed: Code {
    result.has(feed) == @sightings().has(Sighting { user, feed })
  }

  feeds_in(@by_user.get(user) else return Set())
}

// In the order of the logins' ids, whatever order they were added in.
pub fn Usage.accesses_of(self, user: User) -> List<SharedAccess> {
  (@by_user.get(user) else return []).sorted_by(access => access.login[..])
}

// The users who don't have the same feeds in both.
pub fn Usage.users_changed_in(self, other: Usage) -> List<User> {
  claim result.all_distinct(user => user)
  claim every user: User { result.has(user) == @differs_for(other, user) }

  var changed = Set<User>()
  users = @by_user.keys() + other.by_user.keys()
  for at, user in users {
    invariant every done: User {
      changed.has(done) == (users[..at].has(done) and @differs_for(other, done))
    }

    if @feeds_for(user) != other.feeds_for(user) { changed.add(user) }
  }

  changed.keys()
}

pub spec fn Usage.differs_for(self, other: Usage, user: User) -> Bool {
  any feed: Code {
    @sightings().has(Sighting { user, feed }) != other.sightings().has(Sighting { user, feed })
  }
}

pub fn Usage.add_login(edit self, id: Str, login: Login) {
  claim @month == old @month
  claim every user: User {
    every feed: Code {
      @sees(user, feed)
        == ((old self).sees(user, feed) or any grant in login.grants {
          grant.feed == feed
            and any holder in login.holders_of(grant, @month) { user_for(id, holder) == user }
        })
    }
  }

  claim every sighting: Sighting {
    @sightings().has(sighting)
      == ((old self).sightings().has(sighting) or login_sightings(id, login, @month).has(sighting))
  }

  for grant in login.grants {
    @add_grant(id, grant, login.holders_of(grant, @month), login.holders_in_term(grant, @month))
  }

  proof holders_are_sighted(id, login, @month)
}

proof fn holders_are_sighted(id: Str, login: Login, month: YearMonth) {
  require every grant in login.grants { login.holders_of(grant, month) returns _ }
  claim every sighting: Sighting {
    login_sightings(id, login, month).has(sighting) == any grant in login.grants {
      grant.feed == sighting.feed
        and any holder in login.holders_of(grant, month) { user_for(id, holder) == sighting.user }
    }
  }
}

fn Usage.add_grant(edit self, id: Str, grant: Grant, holders: [Holder], in_term: [Holder]) {
  claim @month == old @month
  claim every user: User {
    every feed: Code {
      @sees(user, feed)
        == ((old self).sees(user, feed)
          or (grant.feed == feed and any holder in holders { user_for(id, holder) == user }))
    }
  }

  if holders.is_empty() { return }
  access = Frozen.of(Access { login: id, grant: grant.id, feed: grant.feed, is_in_term: false })
  bound = if in_term.is_empty() {
    access
  } else {
    Frozen.of(Access { ..access.value, is_in_term: true })
  }

  for holder in holders {
    @add(user_for(id, holder), if in_term.has(holder) { bound } else { access })
  }
}

fn Usage.add(edit self, user: User, access: SharedAccess) {
  claim @month == old @month
  claim every other: User {
    every feed: Code {
      @sees(other, feed)
        == ((old self).sees(other, feed) or (other == user and feed == access.feed))
    }
  }

  edit accesses = @by_user.get_or_insert(user, [])

  // A login can be handed back to someone within the month.
  if accesses.last() != some(access) { accesses.push(access) }
}

// Takes these grants away from all their users, except where a term keeps them. Returns the ids of
// those that were in use.
pub fn Usage.withdraw(edit self, grants: Set<Text>) -> Set<Text> {
  var found = Set<Text>()
  for _, edit accesses in @by_user {
    for access in accesses {
      if grants.has(access.grant) { found.add(access.grant) }
    }

    accesses.retain(access => access.is_in_term or not grants.has(access.grant))
  }

  found
}

pub fn Usage.count(self, rules: Rulebook) -> Tally {
  // Each line is a number of users, so nobody is on one twice.
  claim every heading: Heading {
    result.of(heading) == @by_user.entry_list().count(
      entry => heading.kind == entry.key.kind()
        and rules.products(feeds_in(entry.value)).has(heading.product)
    )
  }

  claim every heading: Heading {
    result.of(heading) == headcount(@sightings(), rules, heading)
  }

  var tally = Tally()
  spec var counted: [User] = []
  for user, accesses in @by_user {
    invariant counted.all_distinct(it => it)
    invariant every other: User {
      counted.has(other) == (@by_user.has(other) and not _rest.has(other))
    }

    invariant every heading: Heading {
      tally.of(heading) == counted.sum(it => share(@sightings(), rules, heading, it))
    }

    held = feeds_in(accesses)
    proof repeats_are_free(rules, rules, held.keys(), feeds_of(@sightings(), user))
    tally.count_one(user.kind(), rules.products(held))
    spec counted = counted + [user]
  }

  prove every heading: Heading { tally.of(heading) == headcount(@sightings(), rules, heading) } by {
    count_by_roll(counted, @sightings(), rules, heading)
  }

  tally
}
