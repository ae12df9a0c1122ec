// Loading a vendor's monthly list of a firm's logins and their feeds.
part of state

const max_lists = 10_000

pub type Mark = terminal | program
pub data ListedPerson { reference: Name, name: Name }
pub type ListedHolder = person(ListedPerson) | marked(Mark)
pub ListedHolder is Json { tag = :untagged }

// One login in a list. Its name isn't an Identifier, since an older login's may hide a character.
pub data Entry { name: Name, feeds: List<Code>, holder: ListedHolder? }
pub Entry is Json

// The latest load of one vendor's list for one month.
pub data Load { loaded_at: Moment, loaded_by: Text }

type Loads = store.Table<(Text, YearMonth, Text), Load>  // by firm, month and vendor

pub fn State.loads_page(
  self,
  viewer: Viewer,
  paging: Paging,
) -> store.Page<(YearMonth, Text, Load)> {
  @loads.all().under(viewer.firm).page<(YearMonth, Text, Load)>(
    paging.from,
    paging.limit,
    ((_, month, vendor), load) => (month, vendor, load),
  )
}

// What a load did.
pub data Report {
  new_logins: Int = 0,
  new_people: Int = 0,
  granted: List<LoginFeed> = [],
  withdrawn: List<LoginFeed> = [],
  cut: List<CutGrant> = [],
  mismatches: List<Name> = [],
  change: Summary = Tally().summary(),
  adjusted: List<MonthChange> = [],
}

pub Report is Json

pub data LoginFeed { name: Name, feed: Code }
LoginFeed is Ordered

// A grant as it was before a list took days from it, with its login's name.
pub data CutGrant {
  name: Name,
  id: Text,
  feed: Code,
  first_day: Date,
  last_day: Date?,
  term_ends: Date?,
}

pub CutGrant is Json { writes_null = true }

pub data MonthChange { month: YearMonth, change: Summary }

pub fn State.load_list(
  edit self,
  editor: Editor,
  edit tx: Tx,
  vendor: Code,
  month: YearMonth,
  entries: [Entry],
) -> Report {
  spec firm = editor.viewer.firm

  // Each listed login is there, and the vendor's logins have exactly the listed feeds in the month.
  claim if succeeds {
    every entry in entries { has_login(@logins, firm, vendor, entry.name) }
  }

  claim if succeeds {
    every id: Text {
      if @logins.row((firm, id)) is some(login) and login.vendor == vendor {
        every feed: Code {
          login.has_in(feed, month) == is_listed(entries, login.name, feed)
        }
      }
    }
  }

  // A new login's holder has one name throughout the list, so two people aren't taken for one.
  claim if succeeds {
    every entry in entries {
      has_login(old @logins, firm, vendor, entry.name) or has_one_name(entries, entry)
    }
  }

  // No other vendor's or firm's login changes, and nothing but the grants of this one's.
  claim if succeeds {
    every key: (Text, Text) {
      is_supplied(@logins, key, firm, vendor) or identical(@logins.row(key), (old @logins).row(key))
    }
  }

  claim if succeeds {
    every key: (Text, Text) {
      if (old @logins).row(key) is some(was) {
        @logins.row(key) is some(now) and now.is_regranted(was)
      }
    }
  }

  // A day's access only changes inside the period, and then only to what the list says.
  claim if succeeds {
    every key: (Text, Text) {
      every feed: Code {
        every day: Date {
          gives_access(@logins, key, feed, day) == gives_access(old @logins, key, feed, day)
            or (is_in_period(old @loads, firm, vendor, month, day)
              and @logins.row(key) is some(login)
              and give_on(login.grants, feed, day) == is_listed(entries, login.name, feed))
        }
      }
    }
  }

  // No last day or term is lost without trace.
  claim if succeeds { keeps_or_shows_ends(old @logins, @logins, result.cut) }
  claim if succeeds { only_saves_records(old self, self, firm) }

  if not @vendors.has(vendor) { fail error.not_found() }
  error.check(
    month <= time.date(tx.now).year_month(),
    "That month hasn't begun.",
    code: "not_begun",
  )
  listed = @listed_feeds(entries)
  @check_names(editor.viewer, vendor, entries)
  period = @period_of(editor.viewer, vendor, month)
  @record_load(editor, tx, vendor, month)

  var report = Report {}
  marks = @adjustment_counts(editor.viewer)
  @add_unknown_logins(editor, edit tx, vendor, entries, edit report)
  @regrant(editor, edit tx, vendor, period, listed, edit report)
  report.mismatches = @mismatches(editor.viewer, vendor, month, entries)
  report.adjusted = @adjusted_since(editor.viewer, marks)
  if report.adjusted.first_where(it => it.month == month) is some(own) {
    report.change = own.change
  }

  report
}

fn State.record_load(edit self, editor: Editor, tx: Tx, vendor: Code, month: YearMonth) {
  key: (Text, YearMonth, Text) = (editor.viewer.firm, month, vendor)
  if not @loads.has(key) { check_quota(@loads.count_under(key.0) + 1, max_lists) }
  @loads.put(key, Load { loaded_at: tx.now, loaded_by: tx.user_id })
}

fn State.period_of(self, viewer: Viewer, vendor: Code, month: YearMonth) -> Period {
  claim result.month == month
  claim every day: Date {
    result.has(day) == is_in_period(@loads, viewer.firm, vendor, month, day)
  }

  later = @loads.all().under(viewer.firm).keys().filter(key => key.2 == vendor and key.1 > month)
  prove every other: YearMonth {
    later.has((viewer.firm, other, vendor))
      == (month < other and @loads.row((viewer.firm, other, vendor)) is not none)
  }

  (_, next, _) = later.min_by(key => key.1) else return Period { month, next: none }
  prove @loads.row((viewer.firm, next, vendor)) is not none
  Period { month, next }
}

// ## Entries

// Each login's feeds, by its name's key.
type ListedFeeds = Map<Text, Set<Code>>

fn State.listed_feeds(self, entries: [Entry]) -> ListedFeeds {
  claim if succeeds { holds_feeds_of(result, entries) }

  var listed = ListedFeeds()
  for at, entry in entries {
    invariant holds_feeds_of(listed, entries[..at])

    key = unicode.name_key(entry.name)
    if listed.has(key) {
      fail bad_entry(at, "name", "is listed twice", "repeated_login")
    }

    if entry.feeds.find_where(feed => not @feeds.has(feed)) is some(unknown) {
      fail bad_entry(at, "feeds[{unknown}]", "isn't a listed feed", "unknown_feed")
    }

    listed[key] = Set.of(entry.feeds)
  }

  listed
}

// A reference with two names, such as "N/A", stands for different people. A list never changes an
// existing login's holder, so that only matters if it would link a new one.
fn State.check_names(self, viewer: Viewer, vendor: Code, entries: [Entry]) {
  claim if succeeds {
    every entry in entries {
      has_login(@logins, viewer.firm, vendor, entry.name) or has_one_name(entries, entry)
    }
  }

  var linked = Set<Text>()
  for at, entry in entries {
    invariant every done in entries[..at] {
      if done.holder is some(:person(person)) {
        linked.has(unicode.name_key(person.reference))
          or has_login(@logins, viewer.firm, vendor, done.name)
      }
    }

    if entry.holder is some(:person(person)) and @find_login(viewer, vendor, entry.name) is none {
      linked.add(unicode.name_key(person.reference))
    }
  }

  first_given = first_mentions(entries)
  for at, entry in entries {
    some(:person(person)) = entry.holder else continue
    key = unicode.name_key(person.reference)
    (_, first) = first_given[key]
    if linked.has(key) and unicode.name_key(person.name) != unicode.name_key(first.name) {
      fail bad_entry(at, "holder.name", "isn't the list's first for that reference", "two_names")
    }
  }
}

fn bad_entry(at: Int, field: Str, reason: error.Sentence, code: error.Sentence) -> error.Error {
  error.with_field(error.bad_request(reason, code), "logins[{at}].{field}")
}

fn check_identifier(text: Str, at: Int, field: Str) {
  if not hides_nothing(text) {
    fail bad_entry(at, field, "can't have a control or format character", "bad_request")
  }
}

// ## Logins and people

// Adds them with no grants, along with any of their holders who are unknown too.
fn State.add_unknown_logins(
  edit self,
  editor: Editor,
  edit tx: Tx,
  vendor: Code,
  entries: [Entry],
  edit report: Report,
) {
  spec firm = editor.viewer.firm
  claim if succeeds { only_adds_logins(old @logins, @logins, firm, vendor) }
  claim if succeeds {
    every entry in entries { has_login(@logins, firm, vendor, entry.name) }
  }

  claim if succeeds { only_saves_records(old self, self, firm) }

  first_given = first_mentions(entries)
  for at, entry in entries {
    invariant only_saves_records(old self, self, firm)

    if @find_login(editor.viewer, vendor, entry.name) is not none { continue }
    check_identifier(entry.name, at, "name")
    if entry.holder is some(:person(given))
        and @find_person(editor.viewer, given.reference) is none {
      (first, person) = first_given[unicode.name_key(given.reference)]
      check_identifier(person.reference, first, "holder.reference")
      @save_person(editor, tx.new_id(), Person { reference: person.reference, name: person.name })
      report.new_people += 1
    }

    holder = match entry.holder {
      some(listed) => @find_holder(editor.viewer, listed) else panic("the person has been added")
      none => Holder.unlinked
    }

    id = tx.new_id()
    if @logins.has((editor.viewer.firm, id)) { panic("a new id isn't in use") }
    @save_login(editor, tx, id, Login(vendor, entry.name, holder))
    report.new_logins += 1
  }
}

// For each reference's key, the position of the first entry that has it, and the person there.
fn first_mentions(entries: [Entry]) -> Map<Text, (Int, ListedPerson)> {
  var mentions = Map<Text, (Int, ListedPerson)>()
  for at, entry in entries {
    if entry.holder is some(:person(person)) {
      _ = mentions.get_or_insert(unicode.name_key(person.reference), (at, person))
    }
  }

  mentions
}

// The saved names of the logins whose listed holder holds them on no day of the month. A login that
// the list has just added is never one.
fn State.mismatches(
  self,
  viewer: Viewer,
  vendor: Code,
  month: YearMonth,
  entries: [Entry],
) -> List<Name> {
  var names = List<Name>()
  for entry in entries {
    listed = entry.holder else continue
    (_, login) = @find_login(viewer, vendor, entry.name) else panic("the login has been added")
    is_held = @find_holder(viewer, listed) is some(holder) and login.holders_in(month).has(holder)
    if not is_held { names.push(login.name) }
  }

  names.sorted()
}

// The holder as it's saved. It's none for a person who is unknown.
fn State.find_holder(self, viewer: Viewer, listed: ListedHolder) -> Holder? {
  match listed {
    :person(person) => :person(try @find_person(viewer, person.reference))
    :marked(:terminal) => :terminal
    :marked(:program) => :program
  }
}

// ## Grants

// Makes each of the vendor's logins follow the list.
fn State.regrant(
  edit self,
  editor: Editor,
  edit tx: Tx,
  vendor: Code,
  period: Period,
  listed: ListedFeeds,
  edit report: Report,
) {
  spec firm = editor.viewer.firm
  claim if succeeds {
    every key: (Text, Text) {
      has_followed(old @logins, @logins, key, firm, vendor, period, listed)
    }
  }

  claim if succeeds { keeps_or_shows_ends(old @logins, @logins, report.cut) }
  claim if succeeds { only_saves_records(old self, self, firm) }

  // A closed month's change is that of its adjustments, so it isn't counted twice.
  is_open = not @declarations.has((editor.viewer.firm, period.month))
  var change = Tally()
  changes = @regranted(editor.viewer, edit tx, vendor, period, listed)
  for at, (id, was, now) in changes {
    invariant every key: (Text, Text) {
      has_followed(old @logins, @logins, key, firm, vendor, period, listed)
        or (identical(@logins.row(key), (old @logins).row(key))
          and key.0 == firm
          and any i in at..changes.size { changes[i].0 == key.1 })
    }

    invariant keeps_or_shows_ends(old @logins, @logins, report.cut)
    invariant only_saves_records(old self, self, firm)

    report.granted.append(feeds_only_in(now, was, period.month))
    report.withdrawn.append(feeds_only_in(was, now, period.month))
    report.cut.append(grants_cut(was, now))
    if is_open {
      change.add_all(@count_change(editor.viewer, id, was, now, period.month))
    }

    @save_login(editor, tx, id, now)
  }

  report.granted.sort()
  report.withdrawn.sort()
  report.cut.sort_by(cut => (cut.name[..], cut.feed[..], cut.first_day, cut.id[..]))
  report.change = change.summary()
}

// Each of the vendor's logins whose grants the list changes: its id, and the login before and
// after.
fn State.regranted(
  self,
  viewer: Viewer,
  edit tx: Tx,
  vendor: Code,
  period: Period,
  listed: ListedFeeds,
) -> List<(Text, Login, Login)> {
  claim every change in result { is_due(@logins, viewer.firm, vendor, period, listed, change) }
  claim every id: Text {
    has_followed(@logins, @logins, (viewer.firm, id), viewer.firm, vendor, period, listed)
      or any change in result { change.0 == id }
  }

  var changes = List<(Text, Login, Login)>()
  for row in @logins.all().under(viewer.firm) {
    invariant every change in changes {
      is_due(@logins, viewer.firm, vendor, period, listed, change)
    }

    invariant every id: Text {
      _rest.rows_left().has((viewer.firm, id))
        or has_followed(@logins, @logins, (viewer.firm, id), viewer.firm, vendor, period, listed)
        or any change in changes { change.0 == id }
    }

    was = row.value()
    if was.vendor != vendor { continue }
    var now = copy was
    period.apply(edit now, listed.get(unicode.name_key(was.name)) else Set(), () => tx.new_id())
    if now != was { changes.push((row.key().1, was, now)) }
  }

  // Those that lose grants go first, so the firm only goes over its quota if it would stay there.
  // Otherwise they keep the order of their ids. `State.is_covered` is only fast in that order, and
  // test/rota_loads.py times it.
  changes.sort_by(((_, was, now)) => now.grants.size - was.grants.size)
  changes
}

// The feeds that one version of a login has in the month, and the other doesn't.
fn feeds_only_in(login: Login, other: Login, month: YearMonth) -> List<LoginFeed> {
  login.feeds_in(month)
    .difference(other.feeds_in(month))
    .map(feed => LoginFeed { name: login.name, feed })
}

// The grants with a last day or a term that the list has changed, which it only does by taking
// days.
fn grants_cut(was: Login, now: Login) -> List<CutGrant> {
  claim every grant in was.grants {
    (grant.last_day is none and grant.term_ends is none)
      or now.grants.has(grant)
      or shows(result, was.name, grant)
  }

  kept = Set.of(now.grants)
  var cut = List<CutGrant>()
  for grant in was.grants {
    Grant { id, feed, first_day, last_day, term_ends } = grant
    if (last_day is not none or term_ends is not none) and not kept.has(grant) {
      cut.push(CutGrant { name: was.name, id, feed, first_day, last_day, term_ends })
    }
  }

  cut
}

// ## Closed months

// How many adjustments each closed month has, oldest first.
fn State.adjustment_counts(self, viewer: Viewer) -> List<(YearMonth, Int)> {
  @declarations.all().under(viewer.firm).keys().map(key => (key.1, @next_adjustment(key.0, key.1)))
}

// The closed months whose lines have changed since they had that many adjustments.
fn State.adjusted_since(self, viewer: Viewer, counts: [(YearMonth, Int)]) -> List<MonthChange> {
  var changes = List<MonthChange>()
  for (month, count) in counts {
    var sum = Tally()
    for row in @adjustments.all().under((viewer.firm, month)).from((viewer.firm, month, count)) {
      sum.add_all(row.value().tally)
    }

    if not sum.is_zero() { changes.push(MonthChange { month, change: sum.summary() }) }
  }

  changes
}
