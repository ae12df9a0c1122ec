// The stored data, and the rules that every change to it has to follow.
import server/saved_state { Tx }
import server/store
import ./names { Code, Name }

// The role of the exchange's staff. Everyone else has role 0.
pub const staff_role = 1

pub type State { pub feeds: store.Table<Code, Name> = store.Table() }
pub State is store.Tables

pub const database = saved_state.Database<State>.new()

pub State is saved_state.Stored {
  keeps_members = true

  fn rules(before: State, after: State, edit tx: Tx) {
    // A new table won't compile until it's listed here.
    State { feeds } = after
    is_staff = tx.role >= staff_role

    staff_list_feeds = feeds.all_changes(before.feeds, (code, _, _) => is_staff and feeds.has(code))
    tx.guard_rule("only staff list feeds, and none is removed", staff_list_feeds)
  }
}
