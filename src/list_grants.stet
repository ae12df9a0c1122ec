// The changes that a vendor's list makes to a firm's grants.
part of state

data LoginChange { id: Text, was: Login, now: Login }

// Each of the vendor's logins whose grants the list changes, in the order to save them.
fn State.changes_due(
  self,
  viewer: Viewer,
  edit tx: Tx,
  vendor: Code,
  period: Period,
  listed: ListedFeeds,
) -> List<LoginChange> {
  claim every change in result { is_due(@logins, viewer.firm, vendor, period, listed, change) }
  claim every id: Text {
    has_followed(@logins, @logins, (viewer.firm, id), viewer.firm, vendor, period, listed)
      or any change in result { change.id == id }
  }

  var changes = List<LoginChange>()
  for row in @logins.all().under(viewer.firm) {
    invariant every change in changes {
      is_due(@logins, viewer.firm, vendor, period, listed, change)
    }

    invariant every id: Text {
      _rest.rows_left().has((viewer.firm, id))
        or has_followed(@logins, @logins, (viewer.firm, id), viewer.firm, vendor, period, listed)
        or any change in changes { change.id == id }
    }

    was = row.value()
    if was.vendor != vendor { continue }
    var now = copy was
    period.apply(edit now, listed.get(unicode.name_key(was.name)) else Set(), () => tx.new_id())
    if now != was { changes.push(LoginChange { id: row.key().1, was, now }) }
  }

  // Those that lose grants go first, so the firm only goes over its quota if it would stay there.
  // Otherwise they keep the order of their ids. `State.is_covered` is only fast in that order, and
  // test/rota_loads.py times it.
  changes.sort_by(change => change.now.grants.size - change.was.grants.size)
  changes
}

// Returns how they change the month's count. That's none if it's closed, since its adjustments
// already say, and counting it twice would be slow.
fn State.save_changes(
  edit self,
  editor: Editor,
  tx: Tx,
  changes: [LoginChange],
  month: YearMonth,
) -> Tally? {
  proved require every change in changes {
    @logins.row((editor.viewer.firm, change.id))?.name == change.now.name
  }

  spec firm = editor.viewer.firm
  claim if succeeds { saves_changes(old @logins, @logins, firm, changes) }
  claim if succeeds { only_saves_records(old self, self, firm) }

  is_open = not @declarations.has((editor.viewer.firm, month))
  var counted = Tally()
  for at, LoginChange { id, was, now } in changes {
    invariant saves_changes(old @logins, @logins, firm, changes[..at])
    invariant only_saves_records(old self, self, firm)

    if is_open {
      counted.add_all(@count_change(editor.viewer, id, was, now, month))
    }

    @save_login(editor, tx, id, now)
  }

  if is_open { counted } else { none }
}
