// The definitions that a load's claims use. Nothing here runs.
part of state

// Whether the day is in the month or after it, with no later list of the vendor's in between.
spec fn is_in_period(loads: Loads, firm: Str, vendor: Str, month: YearMonth, day: Date) -> Bool {
  month <= day.year_month() and every later: YearMonth {
    if month < later <= day.year_month() { loads.row((firm, later, vendor)) is none }
  }
}

// Whether the list gives this feed to the login with this name.
spec fn is_listed(entries: [Entry], name: Str, feed: Code) -> Bool {
  any entry in entries {
    unicode.name_key(entry.name) == unicode.name_key(name) and entry.feeds.has(feed)
  }
}

// Whether all who have the reference of this entry's holder have their name too, ignoring case.
spec fn has_one_name(entries: [Entry], entry: Entry) -> Bool {
  every other in entries {
    if entry.holder is some(:person(own))
        and other.holder is some(:person(theirs))
        and unicode.name_key(own.reference) == unicode.name_key(theirs.reference) {
      unicode.name_key(own.name) == unicode.name_key(theirs.name)
    }
  }
}

// Whether the firm has a login at the vendor with this name, ignoring case.
spec fn has_login(logins: Logins, firm: Str, vendor: Str, name: Str) -> Bool {
  any id: Text {
    logins.row((firm, id)) is some(login)
      and login.vendor == vendor
      and unicode.name_key(login.name) == unicode.name_key(name)
  }
}

// Whether the row under `key` is one of the firm's logins at the vendor.
spec fn is_supplied(logins: Logins, key: (Text, Text), firm: Str, vendor: Str) -> Bool {
  key.0 == firm and logins.row(key) is some(login) and login.vendor == vendor
}

// Whether a login gives this feed on this day. One that doesn't exist gives nothing.
spec fn gives_access(logins: Logins, key: (Text, Text), feed: Code, day: Date) -> Bool {
  logins.row(key) is some(login) and give_on(login.grants, feed, day)
}

// Whether each grant that had a last day or a term is still just as it was, or else is in `cut`.
spec fn keeps_or_shows_ends(before: Logins, after: Logins, cut: [CutGrant]) -> Bool {
  every key: (Text, Text) {
    if before.row(key) is some(was) {
      every grant in was.grants {
        (grant.last_day is none and grant.term_ends is none)
          or (after.row(key) is some(now) and now.grants.has(grant))
          or shows(cut, was.name, grant)
      }
    }
  }
}

// The same for one login.
spec fn shows_ends(cut: [CutGrant], was: Login, now: Login) -> Bool {
  every grant in was.grants {
    (grant.last_day is none and grant.term_ends is none)
      or now.grants.has(grant)
      or shows(cut, was.name, grant)
  }
}

spec fn shows(cut: [CutGrant], name: Name, grant: Grant) -> Bool {
  Grant { id, feed, first_day, last_day, term_ends } = grant
  cut.has(CutGrant { name, id, feed, first_day, last_day, term_ends })
}

// Whether the only difference is some new logins at the vendor, which have no grants.
spec fn only_adds_logins(before: Logins, after: Logins, firm: Str, vendor: Str) -> Bool {
  every key: (Text, Text) {
    identical(after.row(key), before.row(key))
      or (before.row(key) is none
        and key.0 == firm
        and after.row(key) is some(login)
        and login.vendor == vendor
        and login.grants.is_empty())
  }
}

spec fn holds_feeds_of(listed: ListedFeeds, entries: [Entry]) -> Bool {
  every key: Text {
    every feed: Code {
      (listed.get(key) is some(feeds) and feeds.has(feed)) == any entry in entries {
        unicode.name_key(entry.name) == key and entry.feeds.has(feed)
      }
    }
  }
}

// Whether the login under `key` has followed the list, or is as it was if the list isn't for it.
spec fn has_followed(
  before: Logins,
  after: Logins,
  key: (Text, Text),
  firm: Str,
  vendor: Str,
  period: Period,
  listed: ListedFeeds,
) -> Bool {
  if key.0 == firm and before.row(key) is some(was) and was.vendor == vendor {
    after.row(key) is some(now) and period.takes(was, now, feeds_for(listed, was.name))
  } else {
    identical(after.row(key), before.row(key))
  }
}

// Whether the list calls for this change to one of the vendor's logins.
spec fn is_due(
  logins: Logins,
  firm: Str,
  vendor: Str,
  period: Period,
  listed: ListedFeeds,
  change: LoginChange,
) -> Bool {
  LoginChange { id, was, now } = change
  identical(logins.row((firm, id)), some(was))
    and was.vendor == vendor
    and period.takes(was, now, feeds_for(listed, was.name))
}

// Whether the firm's logins have had these changes, and no login has had any other.
spec fn saves_changes(before: Logins, after: Logins, firm: Str, changes: [LoginChange]) -> Bool {
  every key: (Text, Text) {
    if key.0 == firm and any change in changes { change.id == key.1 } {
      any change in changes {
        change.id == key.1 and identical(after.row(key), some(change.now))
      }
    } else {
      identical(after.row(key), before.row(key))
    }
  }
}

spec fn feeds_for(listed: ListedFeeds, name: Str) -> Set<Code> {
  listed.get(unicode.name_key(name)) else Set()
}

// What `State.rules` has to know of any number of saves of one firm's people and logins.
spec fn only_saves_records(before: State, after: State, firm: Str) -> Bool {
  (every id: Text {
    after.firms.row(id)?.first_month == before.firms.row(id)?.first_month
  })
    and (every key: (Text, Text) {
      identical(after.people.row(key), before.people.row(key))
        or (key.0 == firm and after.people.row(key) is some(now) and hides_nothing(now.reference))
    })
    and (every key: (Text, Text) {
      identical(after.logins.row(key), before.logins.row(key))
        or (key.0 == firm
          and after.logins.row(key) is some(now)
          and (before.logins.row(key)?.name == now.name or hides_nothing(now.name)))
    })
    and only_adds_adjustments(before, State { ..before, adjustments: after.adjustments }, firm)
    and keeps_drafts(before, after)
    and if before.adds_up() { after.adds_up() }
}
