// What a vendor's list does to one login's grants.
import time { Date, YearMonth }
import ./login { Grant, Login }
import ./names { Code }

// The days that a list speaks for: from the first of its `month`, until the month of the vendor's
// `next` list if there is one.
pub data Period { month: YearMonth, next: YearMonth? }
  where next is none or month < (next else month)

// Changes the grants so that the login has just the `listed` feeds in the period's first month.
pub fn Period.apply(self, edit login: Login, listed: Set<Code>, new_id: fn() -> Text) {
  var grants = List<Grant>()
  for grant in login.grants {
    if listed.has(grant.feed) or not grant.runs_in(@month) {
      grants.push(grant)
    } else {
      grants.append(@parts_outside(grant, new_id))
    }
  }

  held = login.feeds_in(@month)
  for feed in listed {
    if not held.has(feed) { grants.push(@grant_for(login, feed, new_id())) }
  }

  login.grants = grants
}

// What's left of a grant before the period and after it. The first part keeps its id.
fn Period.parts_outside(self, grant: Grant, new_id: fn() -> Text) -> List<Grant> {
  require grant.runs_in(@month)

  var parts = List<Grant>()
  if grant.first_day < @month.first_day() {
    parts.push(Grant { ..grant, last_day: day_before(@month.first_day()) })
  }

  if @end() is some(end) and end <= (grant.last_day else end) {
    id = if parts.is_empty() { grant.id } else { new_id() }
    parts.push(Grant { ..grant, id, first_day: end })
  }

  parts
}

// A grant from the period's first day, which stops short of the login's next one of that feed.
fn Period.grant_for(self, login: Login, feed: Code, id: Str) -> Grant {
  first_day = @month.first_day()
  var end = @end()
  for other in login.grants {
    if other.feed == feed and first_day < other.first_day <= (end else other.first_day) {
      end = other.first_day
    }
  }

  Grant { id, feed, first_day, last_day: end.map(day => day_before(day)) }
}

// The first day after the period.
fn Period.end(self) -> Date? { @next.map(month => month.first_day()) }

fn day_before(day: Date) -> Date {
  day.plus_days(-1) else panic("the caller knows of an earlier day")
}
