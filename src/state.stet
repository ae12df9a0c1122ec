// The stored data, and the rules that every change to it has to follow.
import time { YearMonth }
import server/saved_state { Tx }
import server/store
import ./names { Code, Name }
import ./rulebook { Rulebook }

// The role of the exchange's staff. Everyone else has role 0.
pub const staff_role = 1

pub type State {
  pub feeds: store.Table<Code, Name> = store.Table(),
  pub vendors: store.Table<Code, Name> = store.Table(),
  pub rulebooks: store.Table<YearMonth, Rulebook> = store.Table(),  // by the month that each starts
}

pub State is store.Tables

pub const database = saved_state.Database<State>.new()

// A rulebook applies until the next one starts.
pub fn State.rules_for(self, month: YearMonth) -> Rulebook {
  @rulebooks.all().through(month).reversed().limit(1).values().first() else Rulebook.empty()
}

pub State is saved_state.Stored {
  keeps_members = true

  fn rules(before: State, after: State, edit tx: Tx) {
    // A new table won't compile until it's listed here.
    State { feeds, vendors, rulebooks } = after
    is_staff = tx.role >= staff_role

    staff_keep_catalog = feeds.all_changes(
      before.feeds,
      (code, _, _) => is_staff and feeds.has(code),
    )
      and vendors.all_changes(before.vendors, (code, _, _) => is_staff and vendors.has(code))
      and rulebooks.all_changes(before.rulebooks, (_, _, _) => is_staff)
    tx.guard_rule(
      "only staff change the catalog, and no feed or vendor is removed",
      staff_keep_catalog,
    )
  }
}
