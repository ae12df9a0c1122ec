// What a vendor's list does to one login's grants.
import time { Date, YearMonth }
import ./login { give_on, Grant, Login }
import ./names { Code }

// The days that a list speaks for: from the first of its `month`, until the month of the vendor's
// `next` list if there is one.
pub data Period { month: YearMonth, next: YearMonth? }
  where next is none or month < (next else month)

pub spec fn Period.has(self, day: Date) -> Bool {
  @month <= day.year_month() and if @next is some(next) { day.year_month() < next }
}

// What has to be true of a login that a list has taken from `was` to `now`.
pub spec fn Period.takes(self, was: Login, now: Login, listed: Set<Code>) -> Bool {
  now.is_regranted(was)
    and (every feed: Code { now.has_in(feed, @month) == listed.has(feed) })
    and every feed: Code {
      every day: Date {
        // A day's access only changes inside the period, and then only to what the list says.
        give_on(now.grants, feed, day) == give_on(was.grants, feed, day)
          or (@has(day) and give_on(now.grants, feed, day) == listed.has(feed))
      }
    }
}

// Changes the grants so that the login has just the `listed` feeds in the period's first month.
pub fn Period.apply(self, edit login: Login, listed: Set<Code>, new_id: fn() -> Text) {
  claim @takes(old login, login, listed)

  var grants = List<Grant>()
  for at, grant in login.grants {
    invariant every feed: Code {
      every day: Date {
        give_on(grants, feed, day) == any done in login.grants[..at] {
          done.feed == feed
            and done.runs_on(day)
            and (listed.has(feed) or not done.runs_in(@month) or not @has(day))
        }
      }
    }

    if listed.has(grant.feed) or not grant.runs_in(@month) {
      grants.push(grant)
    } else {
      grants.append(@parts_outside(grant, new_id))
    }
  }

  held = login.feeds_in(@month)
  spec kept = grants
  for feed in listed {
    invariant every other: Code {
      every day: Date {
        give_on(grants, other, day) == give_on(kept, other, day)
          or (@has(day) and give_on(grants, other, day) and listed.has(other))
      }
    }

    invariant every other in listed {
      held.has(other) or _rest.has(other) or give_on(grants, other, @month.first_day())
    }

    if not held.has(feed) { grants.push(@grant_for(login, feed, new_id())) }
  }

  login.grants = grants
}

// What's left of a grant before the period and after it. The first part keeps its id.
fn Period.parts_outside(self, grant: Grant, new_id: fn() -> Text) -> List<Grant> {
  require grant.runs_in(@month)
  claim every part in result { part.term_ends == grant.term_ends }
  claim every feed: Code {
    every day: Date {
      give_on(result, feed, day) == (grant.feed == feed and grant.runs_on(day) and not @has(day))
    }
  }

  var parts = List<Grant>()
  if grant.first_day < @month.first_day() {
    parts.push(Grant { ..grant, last_day: day_before(@month.first_day()) })
  }

  if @end() is some(end) and end <= (grant.last_day else end) {
    id = if parts.is_empty() { grant.id } else { new_id() }
    parts.push(Grant { ..grant, id, first_day: end })
  }

  parts
}

// A grant from the period's first day, which stops short of the login's next one of that feed.
fn Period.grant_for(self, login: Login, feed: Code, id: Str) -> Grant {
  claim result.feed == feed and result.runs_on(@month.first_day())
  claim result.term_ends is none
  claim every day: Date {
    if result.runs_on(day) { @has(day) }
  }

  first_day = @month.first_day()
  var end = @end()
  for other in login.grants {
    if other.feed == feed and first_day < other.first_day <= (end else other.first_day) {
      end = other.first_day
    }
  }

  Grant { id, feed, first_day, last_day: end.map(day => day_before(day)) }
}

// The first day after the period.
fn Period.end(self) -> Date? { @next.map(month => month.first_day()) }

fn day_before(day: Date) -> Date {
  claim every other: Date { (other <= result) == (other < day) }

  day.plus_days(-1) else panic("the caller knows of an earlier day")
}
