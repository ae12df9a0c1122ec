// These test that the pages of access and savings add up to what the whole firm gives.
import random
import ./api { Page }
import ./model { pick }
import ./month_routes { access_page, savings_page }
import ./samples { march }
import ./savings { Adviser }

// Follows `next`, and checks that each page but the last is full.
fn all_items<Item: Owned>(take paging: Paging, page_at: fn(Paging) -> Page<Item>) -> List<Item> {
  var items = List<Item>()
  loop {
    Page { items: more, next } = take page_at(paging)
    expect more.size >= paging.limit or next is none
    items.append(more)
    paging.from = next else return items
  }
}

// The two firms use the same ids for their people and logins.
fn random_firms(edit rng: random.Rng) -> (State, Viewer) {
  var state = state_listing(model.feeds)
  tx = ann_after(march)
  state.publish_rules(march, Rulebook(model.random_rules(edit rng)))
  for firm in ["acme", "acme2"] {
    editor = state.open_firm(tx, firm, march, model.people + ["di"])
    var logins = Map<Text, Login>()
    for step in 0..40 { _ = model.random_change(edit rng, edit logins, "{step}") }
    for id, login in logins { state.save_login(editor, tx, id, login) }
  }

  viewer = state.editor(tx, "acme").viewer
  (state, viewer)
}

test "from any cursor, pages have the items that the whole firm's usage gives, in order" (
  seed: u64,
) {
  var rng = random.new(seed)
  (state, viewer) = random_firms(edit rng)
  (usage, rules) = (state.usage(viewer, march), state.rules_for(march))
  odd: List<Text> = [
    "",
    "",
    "p",
    "person-b",
    "program-",
    "q",
    "terminal-2\u{0}",
    "z",
    "person-" + "b".repeat(30_000),
  ]
  for _ in 0..4 {
    from = pick(edit rng, odd + usage.by_user.keys().map(user => user.sort_key()))
    paging = Paging { from, limit: 1 + rng.below(8) }
    users = usage.by_user.keys().filter(it => it.sort_key() >= from).sorted_by(it => it.sort_key())
    access = all_items(paging, it => access_page(state, viewer, march, it))
    expect access.map(it => (it.user, it.grant))
      == users.flat_map(user => usage.by_user[user].map(it => (user, it.grant)))

    savings = all_items(paging, it => savings_page(state, viewer, march, it))
    expect savings.map(it => (it.user, it.withdraw, it.change.lines)) == users.flat_map(user => {
      Adviser { usage, rules }.savings_for(user, usage.by_user.keys())
        .map(it => (user, it.grants, it.change.lines()))
    })
  }
}

test "a page of savings that ends early leads on to the other users" {
  (state, viewer) = firm_shaped(Shape { grants_per_login: 1_000, holders: 3, people: 3 })
  first = savings_page(state, viewer, march, Paging {})
  second = savings_page(state, viewer, march, Paging { from: try first.next })
  expect first.items.size == 2 * feed_count and second.items.size == feed_count
  expect second.items.all(saving => saving.user == :person(long_id(2))) and second.next is none
}
