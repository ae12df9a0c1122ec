// The definitions and lemmas which show that saving a login keeps the rule in balance.stet.
part of state

// What a line of the firm's count would be, if it had `login` under this id.
spec fn count_with(
  logins: Logins,
  rulebooks: Rulebooks,
  firm: Str,
  id: Str,
  login: Login,
  month: YearMonth,
  heading: Heading,
) -> Int {
  sightings = other_sightings(logins, firm, id, month) + login_sightings(id, login, month)
  headcount(sightings, rules_in_force(rulebooks, month), heading)
}

spec fn other_sightings(logins: Logins, firm: Str, id: Str, month: YearMonth) -> [Sighting] {
  opaque

  claim every sighting: Sighting {
    result.has(sighting) == any other: Text {
      other != id
        and logins.row((firm, other)) is some(login)
        and login_sightings(other, login, month).has(sighting)
    }
  }

  logins.entries().flat_map(entry => {
    if entry.0.0 == firm and entry.0.1 != id {
      login_sightings(entry.0.1, entry.1, month)
    } else {
      []
    }
  })
}

// Whether the walk gives each of its rows, and those are some of the firm's logins.
spec fn is_whole_walk(walk: LoginWalk, logins: Logins, firm: Str) -> Bool {
  walk.plan.is_exact and not walk.plan.is_limited and every key: (Text, Text) {
    if walk.plan.rows.get(key) is some(login) {
      key.0 == firm and identical(logins.row(key), some(login))
    }
  }
}

proof fn other_login_is_sighted(
  logins: Logins,
  firm: Str,
  id: Str,
  other: Str,
  login: Login,
  person: Str,
  month: YearMonth,
) {
  require other != id and identical(logins.row((firm, other)), some(login))
  claim every feed: Code {
    if login.gives(:person(person), feed, month) {
      other_sightings(logins, firm, id, month).has(Sighting { user: :person(person), feed })
    }
  }
}

// Whether the login under `key` gives the person nothing in the month but these feeds.
spec fn gives_only(
  logins: Logins,
  key: (Text, Text),
  person: Str,
  month: YearMonth,
  feeds: Set<Code>,
) -> Bool {
  every feed: Code {
    if logins.row(key) is some(login) and login.gives(:person(person), feed, month) {
      feeds.has(feed)
    }
  }
}

// Whether the firm's months in `closed` have been adjusted since `earlier` by as much as replacing
// the login changes their counts, and no other month has been.
spec fn State.has_adjusted(
  self,
  earlier: Adjustments,
  firm: Str,
  id: Str,
  was: Login,
  now: Login,
  closed: [(Text, YearMonth)],
) -> Bool {
  every key: (Text, YearMonth) {
    every heading: Heading {
      adjusted_by(@adjustments, key.0, key.1, heading) - adjusted_by(earlier, key.0, key.1, heading)
        == if key.0 == firm and closed.has(key) {
          count_with(@logins, @rulebooks, firm, id, now, key.1, heading)
            - count_with(@logins, @rulebooks, firm, id, was, key.1, heading)
        } else {
          0
        }
    }
  }
}

proof fn one_more_adjustment(was: Adjustments, now: Adjustments, added: (Text, YearMonth, Int)) {
  require was.row(added) is none and now.row(added) is not none and now.differs_only_at(was, added)
  claim every key: (Text, YearMonth) {
    every heading: Heading {
      adjusted_by(now, key.0, key.1, heading)
        == adjusted_by(was, key.0, key.1, heading) + amount_at(now, key.0, key.1, heading, added)
    }
  } by {
    keys = was.contents().keys()
    sums_agree(
      now.contents().keys(),
      keys + [added],
      it => amount_at(now, key.0, key.1, heading, it),
    )
  }
}

// Whether the only difference is that the firm's login `was` has been replaced by `now`.
spec fn replaces_login(
  before: Logins,
  after: Logins,
  firm: Str,
  id: Str,
  was: Login,
  now: Login,
) -> Bool {
  (every month: YearMonth {
    have_same_members(
      firm_sightings(before, firm, month),
      other_sightings(before, firm, id, month) + login_sightings(id, was, month),
    )
  })
    and (every month: YearMonth {
      have_same_members(
        firm_sightings(after, firm, month),
        other_sightings(before, firm, id, month) + login_sightings(id, now, month),
      )
    })
    and leaves_other_firms(before, after, firm)
}

spec fn leaves_other_firms(before: Logins, after: Logins, firm: Str) -> Bool {
  every key: (Text, YearMonth) {
    key.0 == firm
      or have_same_members(
        firm_sightings(before, key.0, key.1),
        firm_sightings(after, key.0, key.1),
      )
  }
}

proof fn saving_a_login(before: Logins, after: Logins, firm: Str, id: Str, was: Login, now: Login) {
  require after.differs_only_at(before, (firm, id)) and identical(after.row((firm, id)), some(now))
  require if before.row((firm, id)) is some(login) {
    identical(login, was)
  } else {
    was.grants.is_empty()
  }

  claim replaces_login(before, after, firm, id, was, now)
}

proof fn corrections_add_up(
  before: State,
  after: State,
  firm: Str,
  id: Str,
  was: Login,
  now: Login,
) {
  require identical(after, State {
    ..before,
    firms: after.firms,
    logins: after.logins,
    adjustments: after.adjustments,
  })

  require replaces_login(before.logins, after.logins, firm, id, was, now)
  require State { ..before, adjustments: after.adjustments }.has_adjusted(
    before.adjustments,
    firm,
    id,
    was,
    now,
    before.declarations.contents().keys(),
  )
  claim every key: (Text, YearMonth) {
    every heading: Heading {
      if before.line_adds_up(key.0, key.1, heading) { after.line_adds_up(key.0, key.1, heading) }
    }
  } by {
    (owner, month) = key
    rules = rules_in_force(before.rulebooks, month)
    earlier = firm_sightings(before.logins, owner, month)
    later = firm_sightings(after.logins, owner, month)
    if owner == firm {
      rest = other_sightings(before.logins, firm, id, month)
      headcounts_agree(earlier, rest + login_sightings(id, was, month), rules, rules)
      headcounts_agree(later, rest + login_sightings(id, now, month), rules, rules)
    } else {
      headcounts_agree(earlier, later, rules, rules)
    }
  }
}

// A change to one firm has to raise its revision, or else leave its open month as it was.
proof fn revisions_cover_changes(before: State, after: State, firm: Str) {
  require after.firms.differs_only_at(before.firms, firm)
    and leaves_other_firms(before.logins, after.logins, firm)
  require before.firms.row(firm) is some(was)
    and after.firms.row(firm) is some(now)
    and (now.revision > was.revision
      or (now.revision == was.revision
        and now.open_month == was.open_month
        and have_same_members(
          firm_sightings(before.logins, firm, was.open_month),
          firm_sightings(after.logins, firm, was.open_month),
        )))
  claim every draft: Draft {
    if before.backs(draft) { after.backs(draft) }
  } by {
    earlier = firm_sightings(before.logins, draft.firm, draft.month)
    later = firm_sightings(after.logins, draft.firm, draft.month)
    if have_same_members(earlier, later) {
      headcounts_agree(earlier, later, draft.rules, draft.rules)
    }
  }
}
