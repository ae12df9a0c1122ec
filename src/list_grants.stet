// The changes that a vendor's list makes to a firm's grants.
part of state

// Makes each of the vendor's logins follow the list.
fn State.regrant(
  edit self,
  editor: Editor,
  edit tx: Tx,
  vendor: Code,
  period: Period,
  listed: ListedFeeds,
  edit report: Report,
) {
  spec firm = editor.viewer.firm
  claim if succeeds {
    every key: (Text, Text) {
      has_followed(old @logins, @logins, key, firm, vendor, period, listed)
    }
  }

  claim if succeeds { keeps_or_shows_ends(old @logins, @logins, report.cut) }
  claim if succeeds { only_saves_records(old self, self, firm) }

  // A closed month's change is that of its adjustments, so it isn't counted twice.
  is_open = not @declarations.has((editor.viewer.firm, period.month))
  var change = Tally()
  changes = @regranted(editor.viewer, edit tx, vendor, period, listed)
  for at, (id, was, now) in changes {
    invariant every key: (Text, Text) {
      has_followed(old @logins, @logins, key, firm, vendor, period, listed)
        or (identical(@logins.row(key), (old @logins).row(key))
          and key.0 == firm
          and any i in at..changes.size { changes[i].0 == key.1 })
    }

    invariant keeps_or_shows_ends(old @logins, @logins, report.cut)
    invariant only_saves_records(old self, self, firm)

    report.granted.append(feeds_only_in(now, was, period.month))
    report.withdrawn.append(feeds_only_in(was, now, period.month))
    report.cut.append(grants_cut(was, now))
    if is_open {
      change.add_all(@count_change(editor.viewer, id, was, now, period.month))
    }

    @save_login(editor, tx, id, now)
  }

  report.granted.sort()
  report.withdrawn.sort()
  report.cut.sort_by(cut => (cut.name[..], cut.feed[..], cut.first_day, cut.id[..]))
  report.change = change.summary()
}

// Each of the vendor's logins whose grants the list changes: its id, and the login before and
// after.
fn State.regranted(
  self,
  viewer: Viewer,
  edit tx: Tx,
  vendor: Code,
  period: Period,
  listed: ListedFeeds,
) -> List<(Text, Login, Login)> {
  claim every change in result { is_due(@logins, viewer.firm, vendor, period, listed, change) }
  claim every id: Text {
    has_followed(@logins, @logins, (viewer.firm, id), viewer.firm, vendor, period, listed)
      or any change in result { change.0 == id }
  }

  var changes = List<(Text, Login, Login)>()
  for row in @logins.all().under(viewer.firm) {
    invariant every change in changes {
      is_due(@logins, viewer.firm, vendor, period, listed, change)
    }

    invariant every id: Text {
      _rest.rows_left().has((viewer.firm, id))
        or has_followed(@logins, @logins, (viewer.firm, id), viewer.firm, vendor, period, listed)
        or any change in changes { change.0 == id }
    }

    was = row.value()
    if was.vendor != vendor { continue }
    var now = copy was
    period.apply(edit now, listed.get(unicode.name_key(was.name)) else Set(), () => tx.new_id())
    if now != was { changes.push((row.key().1, was, now)) }
  }

  // Those that lose grants go first, so the firm only goes over its quota if it would stay there.
  // Otherwise they keep the order of their ids. `State.is_covered` is only fast in that order, and
  // test/rota_loads.py times it.
  changes.sort_by(((_, was, now)) => now.grants.size - was.grants.size)
  changes
}
