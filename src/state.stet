// The stored data, and the rules that every change to it has to follow.
part access, records

import error
import time { YearMonth }
import unicode
import server/http
import server/saved_state { Tx }
import server/store
import ./api { check_quota, Paging }
import ./login { Login }
import ./names { Code, Name }
import ./rulebook { Rulebook }
import ./tally { Tally }
import ./usage { Usage }

// The role of the exchange's staff. Everyone else has role 0.
pub const staff_role = 1

// `first_month` is the first that it has to declare.
pub data Firm { name: Name, first_month: YearMonth, grant_count: Int = 0 }

data Appointment { at: Moment }
data AdminIndexes { member: store.Index<Text> }

AdminIndexes is store.Indexes<(Text, Text), Appointment> {
  fn add_keys(edit self, key: (Text, Text), _appointment: Appointment) { @member.add(key.1) }
}

// The key of each of a firm's rows begins with the firm's id.
pub type State {
  pub feeds: store.Table<Code, Name> = store.Table(),
  pub vendors: store.Table<Code, Name> = store.Table(),
  pub rulebooks: store.Table<YearMonth, Rulebook> = store.Table(),  // by the month that each starts
  firms: store.Table<Text, Firm> = store.Table(),
  admins: store.Table<(Text, Text), Appointment, store.InMemory, AdminIndexes> = store.Table(),
  people: store.Table<(Text, Text), Person, store.InMemory, PersonIndexes> = store.Table(),
  logins: store.Table<(Text, Text), Login, store.InMemory, LoginIndexes> = store.Table(),
}

pub State is store.Tables

pub const database = saved_state.Database<State>.new()

// A rulebook applies until the next one starts.
pub fn State.rules_for(self, month: YearMonth) -> Rulebook {
  @rulebooks.all().through(month).reversed().limit(1).values().first() else Rulebook.empty()
}

pub State is saved_state.Stored {
  keeps_members = true

  fn rules(before: State, after: State, edit tx: Tx) {
    // A new table won't compile until it's listed here.
    State { feeds, vendors, rulebooks, firms, admins, people, logins } = after
    is_staff = tx.role >= staff_role

    staff_keep_catalog = feeds.all_changes(
      before.feeds,
      (code, _, _) => is_staff and feeds.has(code),
    )
      and vendors.all_changes(before.vendors, (code, _, _) => is_staff and vendors.has(code))
      and rulebooks.all_changes(before.rulebooks, (_, _, _) => is_staff)
    tx.guard_rule(
      "only staff change the catalog, and no feed or vendor is removed",
      staff_keep_catalog,
    )

    staff_add_firms = firms.all_changes(before.firms, (_, was, now) => if was is some(firm) {
      now?.first_month == firm.first_month
    } else {
      is_staff
    })

    tx.guard_rule("only staff add a firm, and it keeps its first month", staff_add_firms)

    insiders_appoint = admins.all_changes(
      before.admins,
      ((firm, _), _, _) => is_staff or before.is_admin(firm, tx.user_id),
    )
    tx.guard_rule(
      "only staff and a firm's administrators choose its administrators",
      insiders_appoint,
    )

    admins_keep_records = people.all_changes(
      before.people,
      ((firm, _), _, _) => before.is_admin(firm, tx.user_id),
    ) and logins.all_changes(before.logins, ((firm, _), _, _) => before.is_admin(firm, tx.user_id))
    tx.guard_rule("only a firm's administrators change its records", admins_keep_records)
  }
}
