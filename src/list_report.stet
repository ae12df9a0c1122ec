// The reply to a load of a vendor's list.
part of state

// What a load did.
pub data Report {
  new_logins: Int,
  new_people: Int,
  granted: List<LoginFeed>,
  withdrawn: List<LoginFeed>,
  cut: List<CutGrant>,
  mismatches: List<Name>,
  change: Summary,
  adjusted: List<MonthChange>,
}

pub Report is Json

pub data LoginFeed { name: Name, feed: Code }
LoginFeed is Ordered

// A grant as it was before a list took days from it, with its login's name.
pub data CutGrant {
  name: Name,
  id: Text,
  feed: Code,
  first_day: Date,
  last_day: Date?,
  term_ends: Date?,
}

pub CutGrant is Json { writes_null = true }

pub data MonthChange { month: YearMonth, change: Summary }

fn feeds_granted(changes: [LoginChange], month: YearMonth) -> List<LoginFeed> {
  var feeds = changes.flat_map(change => feeds_only_in(change.now, change.was, month))
  feeds.sort()
  feeds
}

fn feeds_withdrawn(changes: [LoginChange], month: YearMonth) -> List<LoginFeed> {
  var feeds = changes.flat_map(change => feeds_only_in(change.was, change.now, month))
  feeds.sort()
  feeds
}

// The feeds that one version of a login has in the month, and the other doesn't.
fn feeds_only_in(login: Login, other: Login, month: YearMonth) -> List<LoginFeed> {
  login.feeds_in(month)
    .difference(other.feeds_in(month))
    .map(feed => LoginFeed { name: login.name, feed })
}

fn grants_cut(changes: [LoginChange]) -> List<CutGrant> {
  claim every change in changes { shows_ends(result, change.was, change.now) }

  var cut = changes.flat_map(change => grants_cut_from(change.was, change.now))
  cut.sort_by(grant => (grant.name[..], grant.feed[..], grant.first_day, grant.id[..]))
  cut
}

// The grants with a last day or a term that the list has changed, which it only does by taking
// days.
fn grants_cut_from(was: Login, now: Login) -> List<CutGrant> {
  claim shows_ends(result, was, now)

  kept = Set.of(now.grants)
  var cut = List<CutGrant>()
  for grant in was.grants {
    Grant { id, feed, first_day, last_day, term_ends } = grant
    if (last_day is not none or term_ends is not none) and not kept.has(grant) {
      cut.push(CutGrant { name: was.name, id, feed, first_day, last_day, term_ends })
    }
  }

  cut
}
