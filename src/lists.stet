// Loading a vendor's monthly list of a firm's logins and their feeds.
part of state

const max_lists = 10_000

// The latest load of one vendor's list for one month.
pub data Load { loaded_at: Moment, loaded_by: Text }

type Loads = store.Table<(Text, YearMonth, Text), Load>  // by firm, month and vendor

pub fn State.loads_page(
  self,
  viewer: Viewer,
  paging: Paging,
) -> store.Page<(YearMonth, Text, Load)> {
  @loads.all().under(viewer.firm).page<(YearMonth, Text, Load)>(
    paging.from,
    paging.limit,
    ((_, month, vendor), load) => (month, vendor, load),
  )
}

pub fn State.load_list(
  edit self,
  editor: Editor,
  edit tx: Tx,
  vendor: Code,
  month: YearMonth,
  entries: [Entry],
) -> Report {
  spec firm = editor.viewer.firm

  // Each listed login is there, and the vendor's logins have exactly the listed feeds in the month.
  claim if succeeds {
    every entry in entries { has_login(@logins, firm, vendor, entry.name) }
  }

  claim if succeeds {
    every id: Text {
      if @logins.row((firm, id)) is some(login) and login.vendor == vendor {
        every feed: Code {
          login.has_in(feed, month) == is_listed(entries, login.name, feed)
        }
      }
    }
  }

  // A new login's holder has one name throughout the list, so two people aren't taken for one.
  claim if succeeds {
    every entry in entries {
      has_login(old @logins, firm, vendor, entry.name) or has_one_name(entries, entry)
    }
  }

  // No other vendor's or firm's login changes, and nothing but the grants of this one's.
  claim if succeeds {
    every key: (Text, Text) {
      is_supplied(@logins, key, firm, vendor) or identical(@logins.row(key), (old @logins).row(key))
    }
  }

  claim if succeeds {
    every key: (Text, Text) {
      if (old @logins).row(key) is some(was) {
        @logins.row(key) is some(now) and now.is_regranted(was)
      }
    }
  }

  // A day's access only changes inside the period, and then only to what the list says.
  claim if succeeds {
    every key: (Text, Text) {
      every feed: Code {
        every day: Date {
          gives_access(@logins, key, feed, day) == gives_access(old @logins, key, feed, day)
            or (is_in_period(old @loads, firm, vendor, month, day)
              and @logins.row(key) is some(login)
              and give_on(login.grants, feed, day) == is_listed(entries, login.name, feed))
        }
      }
    }
  }

  // No last day or term is lost without trace.
  claim if succeeds { keeps_or_shows_ends(old @logins, @logins, result.cut) }
  claim if succeeds { only_saves_records(old self, self, firm) }

  if not @vendors.has(vendor) { fail error.not_found() }
  error.check(
    month <= time.date(tx.now).year_month(),
    "That month hasn't begun.",
    code: "not_begun",
  )

  viewer = editor.viewer
  (listed, mentions) = (@listed_feeds(entries), first_mentions(entries))
  @check_names(viewer, vendor, entries, mentions)
  period = @period_of(viewer, vendor, month)
  @record_load(editor, tx, vendor, month)

  adjustments_before = @adjustment_counts(viewer)
  (new_logins, new_people) = @add_unknown_logins(editor, edit tx, vendor, entries, mentions)
  changes = @changes_due(viewer, edit tx, vendor, period, listed)
  spec unchanged = @logins
  counted = @save_changes(editor, tx, changes, month)
  prove every key: (Text, Text) {
    has_followed(unchanged, @logins, key, firm, vendor, period, listed)
  }

  Effects { granted, withdrawn, cut } = take effects_of(changes, month)
  adjusted = @adjusted_since(viewer, adjustments_before)
  Report {
    new_logins,
    new_people,
    granted,
    withdrawn,
    cut,
    mismatches: @mismatches(viewer, vendor, month, entries),
    change: (counted else adjusted.get(month) else Tally()).summary(),
    adjusted: adjusted.map((closed, tally) => MonthChange {
      month: closed,
      change: tally.summary(),
    }),
  }
}

fn State.record_load(edit self, editor: Editor, tx: Tx, vendor: Code, month: YearMonth) {
  key: (Text, YearMonth, Text) = (editor.viewer.firm, month, vendor)
  if not @loads.has(key) { check_quota(@loads.count_under(key.0) + 1, max_lists) }
  @loads.put(key, Load { loaded_at: tx.now, loaded_by: tx.user_id })
}

fn State.period_of(self, viewer: Viewer, vendor: Code, month: YearMonth) -> Period {
  claim result.month == month
  claim every day: Date {
    result.has(day) == is_in_period(@loads, viewer.firm, vendor, month, day)
  }

  later = @loads.all().under(viewer.firm).keys().filter(key => key.2 == vendor and key.1 > month)
  prove every other: YearMonth {
    later.has((viewer.firm, other, vendor))
      == (month < other and @loads.row((viewer.firm, other, vendor)) is not none)
  }

  (_, next, _) = later.min_by(key => key.1) else return Period { month, next: none }
  prove @loads.row((viewer.firm, next, vendor)) is not none
  Period { month, next }
}
