import random { Rng }
import time { Date }
import ./model { Counts, model_count, pick, plus }
import ./rulebook { WrittenRules }
import ./samples { login_with }

const months = YearMonth { year: 2027, month: 1 }.through(YearMonth { year: 2027, month: 5 })

// Ann administers Acme and Acme2, which declare from January. It's now June.
fn two_firms() -> (State, Editor, Tx) {
  var state = state_listing(model.feeds)
  tx = ann_after(months[4])
  editor = state.open_firm(tx, "acme", months[0], model.people)
  _ = state.open_firm(tx, "acme2", months[0], model.people)
  (state, editor, tx)
}

fn State.logins_in(self, firm: Str) -> Map<Text, Login> {
  Map.of(@logins.all().under(firm).to_list(), ((key, login)) => (key.1, login))
}

// ## A slow model, which goes a day at a time

fn has_on(login: Login, feed: Code, day: Date) -> Bool {
  login.grants.any(it => it.feed == feed and it.first_day <= day <= (it.last_day else day))
}

fn has_in(login: Login, feed: Code, month: YearMonth) -> Bool {
  month.first_day().through(month.last_day()).any(day => has_on(login, feed, day))
}

// Whether the login should have the feed on a day of the list's period.
fn should_have(was: Login, feed: Code, is_listed: Bool, month: YearMonth, day: Date) -> Bool {
  if not is_listed {
    return was.grants.any(it => {
      it.feed == feed and month.last_day() < it.first_day <= day <= (it.last_day else day)
    })
  }

  has_on(was, feed, day)
    or not month.first_day()
      .through(max(day, month.last_day()))
      .any(earlier => has_on(was, feed, earlier))
}

fn holder_on(login: Login, day: Date) -> Holder {
  login.handovers.last_where(it => it.first_day <= day)?.holder else login.first_holder
}

fn State.is_same_holder(self, listed: ListedHolder?, holder: Holder) -> Bool {
  match (listed, holder) {
    (some(:person(given)), :person(id)) => @people.get(("acme", id)) is some(person)
      and person.reference.lower_ascii() == given.reference.lower_ascii()
    (some(:marked(:terminal)), :terminal) | (some(:marked(:program)), :program) => true
    (none, :unlinked) => true
    else => false
  }
}

fn difference(before: Counts, take after: Counts) -> Counts {
  for label, count in before { after.get_or_insert(label, 0) -= count }
  after.retain((_, count) => count != 0)
  after
}

fn random_list(edit rng: Rng) -> List<Entry> {
  var names: List<Text> = ["0", "1", "2", "3", "4", pick(edit rng, ["x", "X"]), "y"]
  rng.shuffle(edit names)
  names[..rng.below(8)].map(name => {
    reference = pick<Text>(edit rng, ["ann", "ANN", "bo", "di", "DI", "ed"])
    person = ListedHolder.person(ListedPerson {
      reference,
      name: pick<Text>(edit rng, [reference, reference.upper_ascii()]),
    })

    Entry {
      name,
      feeds: List.filled_by(rng.below(4), _ => pick(edit rng, model.feeds)),
      holder: pick<ListedHolder?>(edit rng, [
        person,
        person,
        :marked(:terminal),
        :marked(:program),
        none,
      ]),
    }
  })
}

// What a load was given. `next` is the month of the vendor's next list.
data Given { vendor: Code, month: YearMonth, next: YearMonth?, entries: List<Entry> }

// What the model says of a load's report.
data Expected {
  new_logins: Int = 0,
  granted: List<LoginFeed> = [],
  withdrawn: List<LoginFeed> = [],
  cut: List<CutGrant> = [],
  mismatches: List<Name> = [],
}

fn expect_logins(before: State, after: State, given: Given, report: Report) {
  Given { vendor, month, next, entries } = given
  (earlier, later) = (before.logins_in("acme"), after.logins_in("acme"))
  var expected = Expected {}
  for id, now in later {
    if now.vendor != vendor {
      expect earlier.get(id) == now
      continue
    }

    entry = entries.first_where(it => it.name.lower_ascii() == now.name.lower_ascii())
    was = earlier.get(id)
      else Login(vendor, entry?.name else panic("it wasn't listed"), now.first_holder)
    var regranted = copy was
    regranted.grants = now.grants
    expect regranted == now and Set.of(now.grants.map(it => it.id)).size == now.grants.size

    if not earlier.has(id) {
      expected.new_logins += 1
      expect after.is_same_holder(entry?.holder, now.first_holder)
    } else if entry?.holder is some(listed) {
      days = month.first_day().through(month.last_day())
      if not days.any(day => before.is_same_holder(listed, holder_on(was, day))) {
        expected.mismatches.push(was.name)
      }
    }

    for Grant { id: grant_id, feed, first_day, last_day, term_ends } in was.grants {
      loses_a_day = month.first_day().through(month.last_day()).any(day => {
        first_day <= day <= (last_day else day) and not has_on(now, feed, day)
      })

      if loses_a_day and (last_day is not none or term_ends is not none) {
        expected.cut.push(CutGrant {
          name: was.name,
          id: grant_id,
          feed,
          first_day,
          last_day,
          term_ends,
        })
      }
    }

    for feed in model.feeds {
      is_listed = entry is some(listed) and listed.feeds.has(feed)
      expect has_in(now, feed, month) == is_listed
      if is_listed != has_in(was, feed, month) {
        edit changes = if is_listed { expected.granted } else { expected.withdrawn }
        changes.push(LoginFeed { name: was.name, feed })
      }

      // Grants only begin and end on these days.
      for day in months.flat_map(
        it => [1, 9, 10, 11, 12, 31].map(n => it.first_day().with_day(n))
      ) {
        is_inside = month <= day.year_month() and next.map(it => day.year_month() < it) != false
        expect has_on(now, feed, day)
          == if is_inside {
            should_have(was, feed, is_listed, month, day)
          } else {
            has_on(was, feed, day)
          }
      }
    }
  }

  expect later.size == earlier.size + expected.new_logins
    and report.new_logins == expected.new_logins
  expect entries.all(
    entry => later.any(
      (_, it) => it.vendor == vendor and it.name.lower_ascii() == entry.name.lower_ascii()
    )
  )
  expect report.granted == expected.granted.sorted_by(it => "{it.name} {it.feed}")
  expect report.withdrawn == expected.withdrawn.sorted_by(it => "{it.name} {it.feed}")
  expect report.cut == expected.cut.sorted_by(it => "{it.name} {it.feed} {it.first_day} {it.id}")
  expect report.mismatches == expected.mismatches.sorted()
  expect after.people.all_old_rows(before.people, _ => false)
  expect report.new_people == after.people.size() - before.people.size()
  expect after.logins_in("acme2") == before.logins_in("acme2")
}

fn expect_counts(
  before: State,
  after: State,
  viewer: Viewer,
  rules: WrittenRules,
  month: YearMonth,
  report: Report,
) {
  var adjusted = List<(YearMonth, Counts)>()
  for it in months {
    count = model_count(after.logins_in("acme"), rules, it)
    change = difference(model_count(before.logins_in("acme"), rules, it), count)
    if it == month { expect plus(Map(), report.change.lines) == change }
    declaration = after.declarations.get(("acme", it)) else continue
    if not change.is_empty() { adjusted.push((it, change)) }
    expect plus(plus(Map(), declaration.tally.lines()), after.adjusted(viewer, it).lines()) == count
    made = after.adjustments.all()
      .under(("acme", it))
      .values()[before.adjustments.count_under(("acme", it))..]
    expect Set.of(made.map(adjustment => adjustment.login)).size == made.size
  }

  expect report.adjusted.map(it => (it.month, plus(Map(), it.change.lines))) == adjusted
}

test "lists in any order, among changes by hand, do what the model says" (seed: u64) {
  set_time_limit(5m)
  var rng = random.new(seed), (state, editor, tx) = two_firms(), loaded = List<(Code, YearMonth)>()
  rules = model.random_rules(edit rng)
  state.publish_rules(months[0], Rulebook(rules))
  for round in 0..8 {
    var logins = state.logins_in("acme")
    for step in 0..6 {
      id = model.random_change(edit rng, edit logins, "{round} {step}")
      if state.logins.has_conflict(("acme", id), logins[id]) {
        _ = logins.swap_remove(id)  // A list has already added a login with this name.
      } else {
        state.save_login(editor, tx, id, logins[id])
      }
    }

    open = state.firm(editor.viewer).open_month
    if rng.below(2) == 0 and months.has(open) {
      state.close(editor, tx, state.draft(editor.viewer, open))
    }

    neighbor = state.editor(tx, "acme2")
    _ = state.load_list(neighbor, edit tx, "wire", pick(edit rng, months), random_list(edit rng))

    (vendor, month) = (pick<Code>(edit rng, ["wire", "wire", "wire2"]), pick(edit rng, months))
    next = months.first_where(it => it > month and loaded.has((vendor, it)))
    (before, entries) = (copy state, random_list(edit rng))
    report = state.load_list(editor, edit tx, vendor, month, entries)
    loaded.push((vendor, month))
    expect_logins(before, state, Given { vendor, month, next, entries }, report)
    expect_counts(before, state, editor.viewer, rules, month, report)
  }
}

fn person_in(entry: Entry) -> ListedPerson? {
  if entry.holder is some(:person(person)) { person } else { none }
}

// The names that the entries give to this reference, in lower case and in order.
fn names_for(entries: [Entry], reference: Str) -> List<Text> {
  entries
    .filter_map(entry => person_in(entry))
    .filter(it => it.reference.lower_ascii() == reference.lower_ascii())
    .map(it => it.name.lower_ascii())
}

// The position of the entry that the list has to be refused for.
fn State.first_stranger(self, vendor: Code, entries: [Entry]) -> Int? {
  known = @logins_in("acme").values().filter(it => it.vendor == vendor)
  added = entries.filter(entry => not known.any(it => it.name.equals_no_case_ascii(entry.name)))
  entries.find_where(entry => {
    person_in(entry) is some(person)
      and not names_for(added, person.reference).is_empty()
      and person.name.lower_ascii() != names_for(entries, person.reference)[0]
  })
}

test "no new login is linked to a reference with two names, and no other list is refused" (
  seed: u64,
) {
  var rng = random.new(seed), (state, editor, tx) = two_firms()
  for _ in 0..8 {
    vendor = pick<Code>(edit rng, ["wire", "wire2"])
    var entries = random_list(edit rng), after = copy state
    for edit entry in entries {
      if edit entry.holder is some(:person(person)) {
        person.name = pick<Text>(edit rng, ["Di Fox", "DI FOX", "Bob Roy"])
      }
    }

    stranger = state.first_stranger(vendor, entries)
    _ = after.load_list(editor, edit tx, vendor, months[0], entries) catch error.Error(refusal) {
      expect refusal.status == 400
      expect stranger is some(at) and error.field_of(refusal) == "logins[{at}].holder.name"
      continue
    }

    for id, login in after.logins_in("acme") {
      if not state.logins.has(("acme", id)) and login.first_holder is :person(person) {
        expect Set.of(names_for(entries, after.person(editor.viewer, person).reference)).size == 1
      }
    }

    expect stranger is none
    state = after
  }
}

// ## Corners

fn listing(name: Name, feeds: [Code], reference: Name? = none) -> Entry {
  Entry {
    name,
    feeds,
    holder: reference.map(it => ListedHolder.person(ListedPerson {
      reference: it,
      name: "A trader",
    })),
  }
}

test "records that already have a hidden character can be listed" {
  var (state, editor, tx) = two_firms()
  state.people.put(("acme", "old"), Person { reference: "\u{feff}E7", name: "Ann" })
  state.logins.put(("acme", "old"), Login("wire", "\u{feff}ann", :person("old")))
  before = copy state
  report = state.load_list(editor, edit tx, "wire", months[0], [
    listing("\u{feff}ANN", ["a"], "\u{feff}e7"),
    listing("ann", ["a"], "\u{feff}E7"),
  ])

  expect (report.new_logins, report.new_people, report.change.total) == (1, 0, 1)
  saved_state.run_rules(before, state, edit tx)
  expect tx.broken_rule is none
}

test "a firm with all of its grants can load a list that deletes as many as it adds" {
  var (state, editor, tx) = two_firms()
  state.save_login(editor, tx, "1", Login("wire", "first", :unlinked))
  state.save_login(editor, tx, "2", login_with(:terminal, ["a"]))
  expect state.firms.update("acme", firm => { firm.grant_count = max_grants })
  _ = state.load_list(editor, edit tx, "wire", months[0], [listing("first", ["a"])])
  expect state.load_list(editor, edit tx, "wire", months[0], [
    listing("first", ["a", "b"]),
  ]) fails error.Error { status: 409, .. }
}

test "a list can't give a person more logins than their quota" {
  var (state, editor, tx) = two_firms()
  list = List.filled_by(max_logins_per_person, at => listing("{at}", [], "di"))
  _ = state.load_list(editor, edit tx, "wire", months[0], list)
  expect state.load_list(editor, edit tx, "wire2", months[0], list[..1]) fails error.Error {
    status: 409,
    ..,
  }
}
