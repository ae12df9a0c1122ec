// A login at one vendor: who holds it, and which feeds it's granted, on each day.
import json { Json }
import time { Date, YearMonth }
import server/store
import ./names { Code, Name }

// Who uses a login. `person` holds a person's id.
pub type Holder = unlinked | person(Text) | terminal | program
pub Holder is Json

// It lasts until the next one.
pub data Handover { first_day: Date, holder: Holder }
pub Handover is Json

// Those who hold a login in turn over some days. It borrows them from the login, since on a rota
// they're too many to copy for each recount.
pub type Holders { first: read Holder, later: [Handover] }

pub fn Holders.has(self, holder: Holder) -> Bool {
  @first == holder or @later.any(handover => handover.holder == holder)
}

// One may be listed twice.
pub fn Holders.list(self) -> List<Holder> {
  claim every holder: Holder { result.has(holder) == @has(holder) }

  var holders = List<Holder>()
  holders.push(@first)
  for handover in @later { holders.push(handover.holder) }
  holders
}

// Both days are included. A grant with no last day goes on until it's withdrawn.
// `term_ends` is the last day of the vendor's minimum term, which needn't be one of the grant's.
pub data Grant { id: Text, feed: Code, first_day: Date, last_day: Date?, term_ends: Date? = none }
  where last_day is none or first_day <= (last_day else first_day)

pub Grant is Json { writes_null = true }

// Whether the grant covers any day of the month.
pub fn Grant.runs_in(self, month: YearMonth) -> Bool {
  claim result == any day: Date { @covers(month, day) }

  @first_day <= month.last_day() and month.first_day() <= (@last_day else month.first_day())
}

// Both are included.
data Days { first: Date, last: Date } where first <= last

// The days of the month that the grant covers, if there are any.
fn Grant.days_in(self, month: YearMonth) -> Days? {
  claim every day: Date {
    @covers(month, day) == (result is some(days) and days.first <= day <= days.last)
  }

  first = max(@first_day, month.first_day())
  last = min(@last_day else month.last_day(), month.last_day())
  if first <= last { Days { first, last } } else { none }
}

// Ends the grant on `last_day`, or with its term if that's later, unless it already ends sooner.
pub fn Grant.withdraw(edit self, last_day: Date) {
  require @first_day <= last_day

  // It keeps exactly those of its days that are up to `last_day` or inside its term. So it never
  // gains a day, or loses one that the vendor still supplies.
  claim every day: Date {
    is_kept = day <= last_day or (old @term_ends is some(term_ends) and day <= term_ends)
    @runs_on(day) == ((old self).runs_on(day) and is_kept)
  }

  claim identical(self, Grant { ..old self, last_day: @last_day })
  claim if old @term_ends is none { @last_day == min(last_day, old @last_day else last_day) }

  allowed = max(last_day, @term_ends else last_day)
  @last_day = min(allowed, @last_day else allowed)
}

pub type Login {
  pub readonly vendor: Code,
  pub readonly name: Name,
  pub first_holder: Holder,  // until the first handover
  pub readonly handovers: List<Handover> = [],
  pub grants: List<Grant> = [],
}
  // allow(slow-guard): a quota keeps the list short.
  claim every i in 0..@handovers.size {
    every j in 0..i { @handovers[j].first_day < @handovers[i].first_day }
  }

pub Login is store.Row
pub Login is Equal

pub fn Login.new(vendor: Code, name: Name, holder: Holder) -> Login {
  Login { vendor, name, first_holder: holder }
}

// Replaces any handover on the same day, and leaves later ones in place.
pub fn Login.hand_over(edit self, handover: Handover) {
  claim every other: Handover {
    @handovers.has(other)
      == (other == handover
        or ((old @handovers).has(other) and other.first_day != handover.first_day))
  }

  at = @handovers.partition_point(earlier => earlier.first_day < handover.first_day)
  if at < @handovers.size and @handovers[at].first_day == handover.first_day {
    @handovers[at] = handover
  } else {
    @handovers.insert(at, handover)
  }
}

// The holder before it then carries on until the next one. Returns false if that day has none.
pub fn Login.remove_handover(edit self, day: Date) -> Bool {
  claim result == any handover in old @handovers { handover.first_day == day }
  claim every other: Handover {
    @handovers.has(other) == ((old @handovers).has(other) and other.first_day != day)
  }

  at = @handovers.find_where(handover => handover.first_day == day) else return false
  _ = @handovers.remove(at)
  true
}

// The ids of everyone who has ever held it.
pub fn Login.people(self) -> Set<Text> {
  claim every id: Text { result.has(id) == @holders().has(:person(id)) }

  var people = Set<Text>()
  for holder in [@first_holder] + @handovers.map(handover => handover.holder) {
    if holder is :person(id) { people.add(id) }
  }

  people
}

// The feeds that the login has on any day of the month.
pub fn Login.feeds_in(self, month: YearMonth) -> Set<Code> {
  claim every feed: Code { result.has(feed) == @has_in(feed, month) }

  Set.of(@grants.filter(grant => grant.runs_in(month)).map(grant => grant.feed))
}

// Whoever holds the login on a day of the month that the grant covers. One may be listed twice.
pub fn Login.holders_of(self, grant: Grant, month: YearMonth) -> List<Holder> {
  claim every day: Date {
    if grant.covers(month, day) { result.has(@holder_on(day)) }
  }

  claim every holder in result {
    any day: Date { grant.covers(month, day) and @holder_on(day) == holder }
  }

  @holders_during(grant.days_in(month) else return []).list()
}

// Those of the grant's holders who would still have it in the month after any withdrawal, because
// one of their days is inside its term.
pub fn Login.holders_in_term(self, grant: Grant, month: YearMonth) -> List<Holder> {
  claim every holder: Holder {
    result.has(holder) == any day: Date {
      grant.covers(month, day) and grant.is_in_term(day) and @holder_on(day) == holder
    }
  }

  term_ends = grant.term_ends else return []
  if term_ends < grant.first_day { return [] }
  var shortest = copy grant
  shortest.withdraw(grant.first_day)
  @holders_of(shortest, month)
}

// Whoever holds the login on any day of the month.
pub fn Login.holders_in(self, month: YearMonth) -> Holders {
  @holders_during(Days { first: month.first_day(), last: month.last_day() })
}

fn Login.holders_during(self, days: Days) -> Holders {
  claim every holder: Holder {
    result.has(holder)
      == any day: Date { days.first <= day <= days.last and @holder_on(day) == holder }
  }

  Holders {
    first: @holder_on(days.first),
    later: @handovers[@handovers_by(days.first)..@handovers_by(days.last)],
  }
}

// Adds the feeds that `holder` has through the login in the month.
pub fn Login.add_feeds_given(self, edit feeds: Set<Code>, holder: Holder, month: YearMonth) {
  claim every feed: Code {
    feeds.has(feed) == ((old feeds).has(feed) or @gives(holder, feed, month))
  }

  if not @holders_in(month).has(holder) { return }
  for at, grant in @grants {
    invariant every feed: Code {
      feeds.has(feed)
        == ((old feeds).has(feed) or any done in @grants[..at] {
          done.feed == feed
            and any day: Date { done.covers(month, day) and @holder_on(day) == holder }
        })
    }

    if feeds.has(grant.feed) { continue }
    if grant.days_in(month) is some(days) and @holders_during(days).has(holder) {
      feeds.add(grant.feed)
    }
  }
}

// Whether `holder` has this feed through the login, on some day of the month.
pub spec fn Login.gives(self, holder: Holder, feed: Code, month: YearMonth) -> Bool {
  claim if result { @holders().has(holder) }

  any grant in @grants {
    grant.feed == feed and any day: Date { grant.covers(month, day) and @holder_on(day) == holder }
  }
}

// Whether the login has this feed on some day of the month.
pub spec fn Login.has_in(self, feed: Code, month: YearMonth) -> Bool {
  any day: Date { day.year_month() == month and give_on(@grants, feed, day) }
}

// Whether any of the grants gives this feed on this day.
pub spec fn give_on(grants: [Grant], feed: Code, day: Date) -> Bool {
  any grant in grants { grant.feed == feed and grant.runs_on(day) }
}

pub spec fn Grant.runs_on(self, day: Date) -> Bool { @first_day <= day <= (@last_day else day) }

spec fn Grant.is_in_term(self, day: Date) -> Bool { @term_ends is some(last) and day <= last }

// Whether the two differ only in their grants.
pub spec fn Login.is_regranted(self, was: Login) -> Bool {
  identical(self, Login { ..was, grants: @grants })
}

pub spec fn Login.holders(self) -> [Holder] {
  [@first_holder] + @handovers.map(handover => handover.holder)
}

spec fn Grant.covers(self, month: YearMonth, day: Date) -> Bool {
  day.year == month.year and day.month == month.month and @first_day <= day <= (@last_day else day)
}

fn Login.holder_on(self, day: Date) -> read Holder {
  claim if every handover in @handovers { day < handover.first_day } { result == @first_holder }
  claim every i in 0..@handovers.size {
    if @handovers[i].first_day <= day
        and (i + 1 == @handovers.size or day < @handovers[i + 1].first_day) {
      result == @handovers[i].holder
    }
  }

  count = @handovers_by(day)
  if count == 0 { @first_holder } else { @handovers[count - 1].holder }
}

// How many handovers have happened by this day.
fn Login.handovers_by(self, day: Date) -> Size {
  claim result <= @handovers.size
  claim every i in 0..@handovers.size { (i < result) == (@handovers[i].first_day <= day) }

  @handovers.partition_point(handover => handover.first_day <= day)
}
