// The reply to a load of a vendor's list.
part of state

// What a load did.
pub data Report {
  new_logins: Int,
  new_people: Int,
  granted: List<LoginFeed>,
  withdrawn: List<LoginFeed>,
  cut: List<CutGrant>,
  mismatches: List<Name>,
  change: Summary,
  adjusted: List<MonthChange>,
}

pub Report is Json

pub data LoginFeed { name: Name, feed: Code }
LoginFeed is Ordered

// A grant as it was before a list took days from it, with its login's name.
pub data CutGrant {
  name: Name,
  id: Text,
  feed: Code,
  first_day: Date,
  last_day: Date?,
  term_ends: Date?,
}

pub CutGrant is Json { writes_null = true }

pub data MonthChange { month: YearMonth, change: Summary }

// The report's lists of what the changes do to grants, each in its order.
data Effects {
  granted: List<LoginFeed> = [],
  withdrawn: List<LoginFeed> = [],
  cut: List<CutGrant> = [],
}

fn effects_of(changes: [LoginChange], month: YearMonth) -> Effects {
  claim every change in changes { shows_ends(result.cut, change.was, change.now) }

  var effects = Effects {}
  for LoginChange { was, now, .. } in changes {
    (had, has) = (was.feeds_in(month), now.feeds_in(month))
    effects.granted.append(has.difference(had).map(feed => LoginFeed { name: was.name, feed }))
    effects.withdrawn.append(had.difference(has).map(feed => LoginFeed { name: was.name, feed }))
    effects.cut.append(grants_cut(was, now))
  }

  effects.granted.sort()
  effects.withdrawn.sort()
  effects.cut.sort_by(cut => (cut.name[..], cut.feed[..], cut.first_day, cut.id[..]))
  effects
}

// The grants with a last day or a term that the list has changed, which it only does by taking
// days.
fn grants_cut(was: Login, now: Login) -> List<CutGrant> {
  claim shows_ends(result, was, now)

  kept = Set.of(now.grants)
  var cut = List<CutGrant>()
  for grant in was.grants {
    Grant { id, feed, first_day, last_day, term_ends } = grant
    if (last_day is not none or term_ends is not none) and not kept.has(grant) {
      cut.push(CutGrant { name: was.name, id, feed, first_day, last_day, term_ends })
    }
  }

  cut
}
