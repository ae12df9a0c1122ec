// Helpers that the tests of the state's parts share.
import ./login { Handover }
import ./samples { march }

// It has these feeds, the vendors wire and wire2, and no rules or firms.
fn state_listing(feeds: [Code]) -> State {
  var state = State {}
  for feed in feeds { state.feeds.put(feed, "A feed") }
  for vendor in ["wire", "wire2"] { state.vendors.put(vendor, "A vendor") }
  state
}

// A change that Ann makes just after the month has ended.
fn ann_after(month: YearMonth) -> Tx {
  saved_state.fake_tx("ann", month.last_day().start_of_day() + 24h)
}

// Adds a firm that the caller administers. Each of its `people` has that id, reference and name.
fn State.open_firm(edit self, tx: Tx, firm: Str, first_month: YearMonth, people: [Text]) -> Editor {
  @firms.put(firm, Firm("A firm", first_month))
  @admins.put((firm, tx.user_id), Appointment { at: tx.now })
  editor = @editor(tx, firm)
  for id in people { @save_person(editor, id, Person { reference: id, name: id }) }
  editor
}

// ## Large firms

const scale = 100  // They are this many times smaller than the quotas allow.

// How a firm spreads its grants. Each login has `holders` in turn during March. They're some of
// the firm's `people`, after a day each as unlinked, a terminal and a program if it `is_marked`.
// If it `has_terms`, they all end on the first of March, so only the first holder is kept.
data Shape {
  grants_per_login: Int,
  holders: Int,
  people: Int,
  is_marked: Bool = false,
  has_terms: Bool = false,
}

const feed_count = 25

// As long as a code can be, and as long as a real id.
fn long_id(number: Int) -> Code { number.zero_pad(32) }

fn Shape.holder(self, login: Int, turn: Int) -> Holder {
  if @is_marked and turn < 3 { return [Holder.unlinked, :terminal, :program][turn] }
  :person(long_id((login * @holders + turn) % @people))
}

// It has as many logins as any of the quotas allows.
fn firm_shaped(shape: Shape) -> (State, Viewer) {
  var state = state_listing(List.filled_by(feed_count, feed => long_id(feed)))
  tx = ann_after(march)
  editor = state.open_firm(tx, "acme", march, List.filled_by(shape.people, at => "{long_id(at)}"))
  logins = min(
    min(max_logins / scale, max_grants / scale / shape.grants_per_login),
    shape.people * max_logins_per_person / min(shape.holders, shape.people),
  )
  for at in 0..logins {
    var login = Login("wire", "{at}", shape.holder(at, 0))
    for turn in 1..shape.holders {
      first_day = march.first_day().with_day(turn + 1)
      login.hand_over(Handover { first_day, holder: shape.holder(at, turn) })
    }

    login.grants = List.filled_by(shape.grants_per_login, number => Grant {
      id: long_id(at * shape.grants_per_login + number),
      feed: long_id((at + number) % feed_count),
      first_day: march.first_day(),
      last_day: none,
      term_ends: if shape.has_terms { some(march.first_day()) } else { none },
    })

    state.save_login(editor, tx, long_id(at), login)
  }

  (state, editor.viewer)
}
