// A firm's people and logins.
part of state

const max_people = 100_000
const max_logins = 300_000
pub const max_grants = 500_000
const max_grants_per_login = 1_000
const max_logins_per_person = 100
const max_handovers_per_login = 500

// ## People

// `reference` is the firm's own, such as a staff number. It's unique, so that nobody is entered
// twice and then counted twice.
pub data Person { reference: Name, name: Name }

data PersonIndexes { reference: store.Index<(Text, Text)> }

PersonIndexes is store.Indexes<(Text, Text), Person> {
  fn add_keys(edit self, key: (Text, Text), person: Person) {
    @reference.add_unique((key.0, unicode.name_key(person.reference)))
  }
}

pub fn State.person(self, viewer: Viewer, id: Str) -> Person {
  error.found(@people.get((viewer.firm, id)))
}

pub fn State.person_ids(self, viewer: Viewer, paging: Paging) -> store.Page<Text> {
  @people.all().under(viewer.firm).page<Text>(paging.from, paging.limit, ((_, id), _) => id)
}

// The id of the person with this reference, ignoring case.
pub fn State.find_person(self, viewer: Viewer, reference: Str) -> Text? {
  ((_, id), _) = try @people.find(it => it.reference, (viewer.firm, unicode.name_key(reference)))
  id
}

pub fn State.save_person(edit self, editor: Editor, id: Str, take person: Person) {
  key: (Text, Text) = (editor.viewer.firm, id)
  if not @people.has(key) { check_quota(@people.count_under(key.0) + 1, max_people) }
  if @people.has_conflict(key, person) {
    fail error.conflict("Another person has that reference.", code: "taken")
  }

  @people.put(key, person)
}

// ## Logins

type Logins = store.Table<(Text, Text), Login, store.InMemory, LoginIndexes>

data LoginIndexes { name: store.Index<(Text, Text, Text)>, person: store.Index<(Text, Text)> }

LoginIndexes is store.Indexes<(Text, Text), Login> {
  fn add_keys(edit self, key: (Text, Text), login: Login) {
    claim every found: (Text, Text) {
      @person.has(found)
        == ((old @person).has(found)
          or (found.0 == key.0 and login.holders().has(:person(found.1))))
    }

    claim every found: (Text, Text, Text) {
      @name.has(found)
        == ((old @name).has(found) or found == (key.0, login.vendor, unicode.name_key(login.name)))
    }

    @name.add_unique((key.0, login.vendor, unicode.name_key(login.name)))
    people = login.people()
    for person in people {
      invariant every found: (Text, Text) {
        @person.has(found)
          == ((old @person).has(found)
            or (found.0 == key.0 and people.has(found.1) and not _rest.has(found.1)))
      }

      @person.add((key.0, person))
    }
  }
}

pub fn State.login(self, viewer: Viewer, id: Str) -> Login {
  error.found(@logins.get((viewer.firm, id)))
}

pub fn State.logins_page(self, viewer: Viewer, paging: Paging) -> store.Page<(Text, Login)> {
  @logins.all().under(viewer.firm).page<(Text, Login)>(
    paging.from,
    paging.limit,
    ((_, id), login) => (id, login),
  )
}

// The vendor's login with this name, ignoring case, and its id.
pub fn State.find_login(self, viewer: Viewer, vendor: Str, name: Str) -> (Text, Login)? {
  claim if result is not none { has_login(@logins, viewer.firm, vendor, name) }

  ((_, id), login) = try @logins.find(it => it.name, (viewer.firm, vendor, unicode.name_key(name)))
  (id, login)
}

type LoginWalk = store.Iter<(Text, Text), Login, store.InMemory, store.ByIndex<(Text, Text)>>

// The logins that a person has held at any time, in the order of their ids.
fn State.held_by(self, viewer: Viewer, person: Str) -> LoginWalk {
  @logins.all_with_key(it => it.person, (viewer.firm, person))
}

// The ids of the logins that a person has held at any time.
pub fn State.logins_of(self, viewer: Viewer, person: Str) -> List<Text> {
  claim every id: Text {
    result.has(id)
      == (@logins.row((viewer.firm, id)) is some(login) and login.holders().has(:person(person)))
  }

  @held_by(viewer, person).keys().map(key => key.1)
}

// Every change to a login comes through here, so none can miss its adjustments.
pub fn State.save_login(edit self, editor: Editor, tx: Tx, id: Str, take login: Login) {
  claim if succeeds and (old self).adds_up() { @adds_up() }
  claim if succeeds { keeps_drafts(old self, self) }
  claim if succeeds {
    @logins.differs_only_at(old @logins, (editor.viewer.firm, id))
      and identical(@logins.row((editor.viewer.firm, id)), some(old login))
  }

  key: (Text, Text) = (editor.viewer.firm, id)
  @check_login(key, login)

  // A login with no grants counts as one that doesn't exist.
  was = @logins.get(key) else Login(login.vendor, login.name, :unlinked)
  var firm = @firm(editor.viewer)
  firm.grant_count += login.grants.size - was.grants.size
  check_quota(firm.grant_count, max_grants)
  (before, after) = (usage_of(id, was, firm.open_month), usage_of(id, login, firm.open_month))
  if before != after { firm.revision += 1 }
  proof equal_usages_agree(before, after)

  firm.adjustment_lines += @adjust(editor.viewer, tx, id, was, login)
  check_quota(firm.adjustment_lines, max_adjustment_lines)
  @firms.put(key.0, firm)
  spec now = login
  @logins.put(key, login)
  proof saving_a_login(old @logins, @logins, key.0, id, was, now)
  proof corrections_add_up(old self, self, key.0, id, was, now)
  proof revisions_cover_changes(old self, self, key.0)
}

fn usage_of(id: Str, login: Login, month: YearMonth) -> Usage {
  claim result.month == month
  claim have_same_members(result.sightings(), login_sightings(id, login, month))

  var usage = Usage(month)
  usage.add_login(id, login)
  usage
}

fn State.check_login(self, key: (Text, Text), login: Login) {
  error.check(@vendors.has(login.vendor), "That vendor isn't listed.", code: "unknown_vendor")
  error.check(
    login.grants.all(grant => @feeds.has(grant.feed)),
    "That feed isn't listed.",
    code: "unknown_feed",
  )
  if @logins.has_conflict(key, login) {
    fail error.conflict("The firm already has that login.", code: "taken")
  }

  if not @logins.has(key) { check_quota(@logins.count_under(key.0) + 1, max_logins) }
  check_quota(login.grants.size, max_grants_per_login)
  check_quota(login.handovers.size, max_handovers_per_login)
  held_before = @logins.get(key)?.people() else Set<Text>()
  for person in login.people().difference(held_before) {
    error.check(
      @people.has((key.0, person)),
      "The firm has no such person.",
      code: "unknown_person",
    )
    check_quota(@logins.count_by(it => it.person, (key.0, person)) + 1, max_logins_per_person)
  }
}

// ## Counting

// Who may see what in a month, through all of the firm's logins and no others.
spec fn firm_sightings(logins: Logins, firm: Str, month: YearMonth) -> [Sighting] {
  opaque

  claim every sighting: Sighting {
    result.has(sighting) == any id: Text {
      logins.row((firm, id)) is some(login) and login_sightings(id, login, month).has(sighting)
    }
  }

  logins.entries().flat_map(entry => {
    if entry.0.0 == firm { login_sightings(entry.0.1, entry.1, month) } else { [] }
  })
}

// What a line of the firm's count has to be, as its records stand.
pub spec fn State.true_count(self, firm: Str, month: YearMonth, heading: Heading) -> Int {
  headcount(firm_sightings(@logins, firm, month), rules_in_force(@rulebooks, month), heading)
}

pub fn State.usage(self, viewer: Viewer, month: YearMonth) -> Usage {
  claim result.month == month
  claim have_same_members(result.sightings(), firm_sightings(@logins, viewer.firm, month))

  var usage = Usage(month)
  for row in @logins.all().under(viewer.firm) {
    invariant usage.month == month
    invariant every sighting: Sighting {
      usage.sightings().has(sighting) == any id: Text {
        not _rest.rows_left().has((viewer.firm, id))
          and @logins.row((viewer.firm, id)) is some(login)
          and login_sightings(id, login, month).has(sighting)
      }
    }

    usage.add_login(row.key().1, row.value())
  }

  usage
}

pub fn State.count(self, viewer: Viewer, month: YearMonth) -> Tally {
  claim every heading: Heading {
    result.of(heading) == @true_count(viewer.firm, month, heading)
  }

  (usage, rules) = (@usage(viewer, month), @rules_for(month))
  proof headcounts_agree(
    usage.sightings(),
    firm_sightings(@logins, viewer.firm, month),
    rules,
    rules,
  )
  usage.count(rules)
}
