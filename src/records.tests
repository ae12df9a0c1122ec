// These test that a firm inside its quotas can be counted and corrected within a request's memory.
// Both the firm and the limit are a hundredth of the real size.
import random
import tasks
import ./api { counting_memory, Page }
import ./login { Handover }
import ./model { pick }
import ./month_routes { access_page, outcome_of, Plan, savings_page }
import ./samples { march }
import ./savings { Adviser }

const scale = 100

// How a firm spreads its grants. Each login has `holders` in turn during March. They're some of
// the firm's `people`, after a day each as unlinked, a terminal and a program if it `is_marked`.
// If it `has_terms`, they all end on the first of March, so only the first holder is kept.
data Shape {
  grants_per_login: Int,
  holders: Int,
  people: Int,
  is_marked: Bool = false,
  has_terms: Bool = false,
}

const feed_count = 25

// As long as a code can be, and as long as a real id.
fn long_id(number: Int) -> Code { number.zero_pad(32) }

fn Shape.holder(self, login: Int, turn: Int) -> Holder {
  if @is_marked and turn < 3 { return [Holder.unlinked, :terminal, :program][turn] }
  :person(long_id((login * @holders + turn) % @people))
}

// It has as many logins as any of the quotas allows.
fn firm_shaped(shape: Shape) -> (State, Viewer) {
  var state = State {}
  tx = saved_state.fake_tx("ann", Moment.epoch())
  state.vendors.put("wire", "Wire")
  for feed in 0..feed_count { state.feeds.put(long_id(feed), "A feed") }
  state.firms.put("acme", Firm("Acme", march))
  state.admins.put(("acme", "ann"), Appointment { at: tx.now })
  editor = state.editor(tx, "acme")
  for person in 0..shape.people {
    state.save_person(editor, long_id(person), Person { reference: "{person}", name: "A trader" })
  }

  logins = min(
    min(max_logins / scale, max_grants / scale / shape.grants_per_login),
    shape.people * max_logins_per_person / min(shape.holders, shape.people),
  )
  for at in 0..logins {
    var login = Login("wire", "{at}", shape.holder(at, 0))
    for turn in 1..shape.holders {
      first_day = march.first_day().with_day(turn + 1)
      login.hand_over(Handover { first_day, holder: shape.holder(at, turn) })
    }

    login.grants = List.filled_by(shape.grants_per_login, number => Grant {
      id: long_id(at * shape.grants_per_login + number),
      feed: long_id((at + number) % feed_count),
      first_day: march.first_day(),
      last_day: none,
      term_ends: if shape.has_terms { some(march.first_day()) } else { none },
    })

    state.save_login(editor, tx, long_id(at), login)
  }

  (state, editor.viewer)
}

// This is room for a few copies of the largest login, whatever the size of the firm.
const correction_memory = 2 << 20

fn expect_to_fit(shape: Shape) {
  (state, viewer) = firm_shaped(shape)
  paging = Paging { limit: 500 }
  limits = tasks.Limits { memory: counting_memory / scale }

  _ = tasks.isolated(limits, () => state.draft(viewer, march))
  access = tasks.isolated(limits, () => access_page(state, viewer, march, paging)).items[0]
  _ = tasks.isolated(limits, () => savings_page(state, viewer, march, paging))
  _ = tasks.isolated(limits, () => outcome_of(state, viewer, march, Plan {
    withdraw: [access.grant],
  }))

  was = state.login(viewer, access.login)
  emptied = Login(was.vendor, was.name, :unlinked)

  // Other writers wait for a correction, so it mustn't gather up the grants of the rest of the
  // firm.
  _ = tasks.isolated(
    tasks.Limits { memory: correction_memory },
    () => state.count_change(viewer, access.login, was, emptied, march),
  )
}

test "a firm at each corner of its quotas fits" {
  set_time_limit(5m)
  expect_to_fit(Shape {
    grants_per_login: each(1, 25, 1_000),
    holders: each(2, 31),
    people: each(31, 1_000),
    is_marked: each(false, true),
    has_terms: each(false, true),
  })
}

test "a firm of any shape fits" (seed: u64) {
  set_time_limit(5m)
  var rng = random.new(seed)
  expect_to_fit(Shape {
    grants_per_login: 1 + rng.below(pick(edit rng, [5, 50, max_grants_per_login])),
    holders: 1 + rng.below(31),
    people: 1 + rng.below(max_people / scale),
    is_marked: rng.below(2) == 0,
    has_terms: rng.below(2) == 0,
  })
}

test "a page of savings that ends early leads on to the other users" {
  (state, viewer) = firm_shaped(Shape { grants_per_login: 1_000, holders: 3, people: 3 })
  first = savings_page(state, viewer, march, Paging {})
  second = savings_page(state, viewer, march, Paging { from: try first.next })
  expect first.items.size == 2 * feed_count and second.items.size == feed_count
  expect second.items.all(saving => saving.user == :person(long_id(2))) and second.next is none
}

// ## Pages

// Follows `next`, and checks that each page but the last is full.
fn all_items<Item: Owned>(take paging: Paging, page_at: fn(Paging) -> Page<Item>) -> List<Item> {
  var items = List<Item>()
  loop {
    Page { items: more, next } = take page_at(paging)
    expect more.size >= paging.limit or next is none
    items.append(more)
    paging.from = next else return items
  }
}

// The two firms use the same ids for their people and logins.
fn random_firms(edit rng: random.Rng) -> (State, Viewer) {
  var state = State {}
  tx = saved_state.fake_tx("ann", Moment.epoch())
  state.vendors.put("wire", "Wire")
  for feed in model.feeds { state.feeds.put(feed, "A feed") }
  state.publish_rules(march, Rulebook(model.random_terms(edit rng)))
  for firm in ["acme", "acme2"] {
    state.firms.put(firm, Firm("A firm", march))
    state.admins.put((firm, "ann"), Appointment { at: tx.now })
    editor = state.editor(tx, firm)
    for id in model.people + ["di"] {
      state.save_person(editor, id, Person { reference: id, name: id })
    }

    var logins = Map<Text, Login>()
    for step in 0..40 { _ = model.random_change(edit rng, edit logins, "{step}") }
    for id, login in logins { state.save_login(editor, tx, id, login) }
  }

  viewer = state.editor(tx, "acme").viewer
  (state, viewer)
}

test "from any cursor, pages have the items that the whole firm's usage gives, in order" (
  seed: u64,
) {
  var rng = random.new(seed)
  (state, viewer) = random_firms(edit rng)
  (usage, rules) = (state.usage(viewer, march), state.rules_for(march))
  odd: List<Text> = [
    "",
    "",
    "p",
    "person-b",
    "program-",
    "q",
    "terminal-2\u{0}",
    "z",
    "person-" + "b".repeat(30_000),
  ]
  for _ in 0..4 {
    from = pick(edit rng, odd + usage.by_user.keys().map(user => user.sort_key()))
    paging = Paging { from, limit: 1 + rng.below(8) }
    users = usage.by_user.keys().filter(it => it.sort_key() >= from).sorted_by(it => it.sort_key())
    access = all_items(paging, it => access_page(state, viewer, march, it))
    expect access.map(it => (it.user, it.grant))
      == users.flat_map(user => usage.by_user[user].map(it => (user, it.grant)))

    savings = all_items(paging, it => savings_page(state, viewer, march, it))
    expect savings.map(it => (it.user, it.withdraw, it.change.lines)) == users.flat_map(user => {
      Adviser { usage, rules }.savings_for(user, usage.by_user.keys())
        .map(it => (user, it.grants, it.change.lines()))
    })
  }
}
