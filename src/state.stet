// The stored data. Each table's rows, and the code that reads and changes them, are in a part.
part permissions   // who may read or change a firm's records
part firms         // firms and their administrators
part records       // people and logins, and a month's count of them
part excerpts      // reading a month a few users at a time
part rulebooks     // the exchange's counting rules for each month
part declarations  // closing a month
part adjustments   // late corrections to closed months
part lists         // vendors' lists

// These are only for proofs.
part balance
part correction_proof
part list_proof

import error
import json { Json }
import time { Date, YearMonth }
import unicode
import server/http
import server/saved_state { Tx }
import server/store
import ./api { check_quota, Paging }
import ./census {
  feeds_of, have_same_members, headcount, headcounts_agree, login_sightings, recount_is_local,
  share, Sighting,
}
import ./login { give_on, Grant, Holder, Login }
import ./names { Code, hides_nothing, Name }
import ./period { Period }
import ./rulebook { Product, repeats_are_free, Rulebook }
import ./sums { sums_agree }
import ./tally { Heading, Summary, Tally }
import ./usage { equal_usages_agree, Usage, User, user_for }

// The key of each of a firm's rows begins with the firm's id.
pub type State {
  pub feeds: store.Table<Code, Name> = store.Table(),
  pub vendors: store.Table<Code, Name> = store.Table(),
  rulebooks: Rulebooks = store.Table(),
  firms: store.Table<Text, Firm> = store.Table(),
  admins: Admins = store.Table(),
  admin_changes: AdminChanges = store.Table(),
  people: store.Table<(Text, Text), Person, store.InMemory, PersonIndexes> = store.Table(),
  logins: Logins = store.Table(),
  loads: Loads = store.Table(),
  declarations: Declarations = store.Table(),
  adjustments: Adjustments = store.Table(),

  // For proofs, the draft that each firm last closed a month with. The rows hold nothing as it
  // runs.
  used_drafts: store.Table<Text, ProofOnly<Draft>, store.Unsaved> = store.Table(),
}

// Early releases stored `latest_closed`, which the declarations' index by month has replaced. Their
// data only opens while it's listed here.
pub State is store.Tables { removed = ["latest_closed"] }

pub const database = saved_state.Database<State>.new()

pub State is saved_state.Stored {
  keeps_members = true

  fn rules(before: State, after: State, edit tx: Tx) {
    // A new table won't compile until it's listed here.
    State {
      feeds,
      vendors,
      rulebooks,
      firms,
      admins,
      admin_changes,
      people,
      logins,
      loads,
      declarations,
      adjustments,
      used_drafts: _,
    } = after

    is_staff = tx.role >= staff_role

    staff_keep_catalog = feeds.all_changes(
      before.feeds,
      (code, _, _) => is_staff and feeds.has(code),
    )
      and vendors.all_changes(before.vendors, (code, _, _) => is_staff and vendors.has(code))
      and rulebooks.all_changes(before.rulebooks, (_, _, _) => is_staff)
    kept_staff_keep_catalog = tx.keeps_rule(
      "only staff change the catalog, and no feed or vendor is removed",
      staff_keep_catalog,
    )
    proved require kept_staff_keep_catalog

    staff_add_firms = firms.all_changes(before.firms, (_, was, now) => if was is some(firm) {
      now?.first_month == firm.first_month
    } else {
      is_staff
    })

    kept_staff_add_firms =
      tx.keeps_rule("only staff add a firm, and it keeps its first month", staff_add_firms)
    proved require kept_staff_add_firms

    insiders_appoint = admins.all_changes(
      before.admins,
      ((firm, _), _, _) => is_staff or before.is_admin(firm, tx.user_id),
    )
    kept_insiders_appoint = tx.keeps_rule(
      "only staff and a firm's administrators choose its administrators",
      insiders_appoint,
    )
    proved require kept_insiders_appoint

    // This looks at just the next entry, so a request can change one administrator of each firm.
    admin_changes_are_listed = admins.all_changes(before.admins, ((firm, member), _, now) => {
      next: (Text, Int) = (firm, before.admin_changes.count_under(firm))
      not before.admin_changes.has(next)
        and admin_changes.get(next) == AdminChange {
          made_at: tx.now,
          made_by: tx.user_id,
          by_staff: is_staff,
          member,
          change: if now is none { :dismissed } else { :appointed },
        }
    })

    kept_admin_changes_are_listed = tx.keeps_rule(
      "each change of a firm's administrators goes at the end of its list",
      admin_changes_are_listed,
    )
    proved require kept_admin_changes_are_listed

    entries_are_true = admin_changes.all_changes(
      before.admin_changes,
      ((firm, number), was, now) => {
        was is none
          and number == before.admin_changes.count_under(firm)
          and now is some(entry)
          and before.is_admin(firm, entry.member) != after.is_admin(firm, entry.member)
      },
    )

    kept_entries_are_true = tx.keeps_rule(
      "a firm's list only gains real changes of its administrators, and none is changed",
      entries_are_true,
    )
    proved require kept_entries_are_true

    admins_keep_records = people.all_changes(
      before.people,
      ((firm, _), _, _) => before.is_admin(firm, tx.user_id),
    ) and logins.all_changes(before.logins, ((firm, _), _, _) => before.is_admin(firm, tx.user_id))
    kept_admins_keep_records =
      tx.keeps_rule("only a firm's administrators change its records", admins_keep_records)
    proved require kept_admins_keep_records

    loads_are_true = loads.all_changes(before.loads, ((firm, month, _), _, now) => {
      before.is_admin(firm, tx.user_id)
        and month <= time.date(tx.now).year_month()
        and now == Load { loaded_at: tx.now, loaded_by: tx.user_id }
    })

    kept_loads_are_true = tx.keeps_rule(
      "only a firm's administrators load its list, for a month that has begun, and none is removed",
      loads_are_true,
    )
    proved require kept_loads_are_true

    // Older rows may have a hidden character, and such a login has to stay usable, since it can't
    // be renamed.
    nothing_is_hidden = people.all_changes(before.people, (_, _, now) => if now is some(person) {
      hides_nothing(person.reference)
    } else {
      true
    }) and logins.all_new_values(before.logins, login => login.name, name => hides_nothing(name))

    kept_nothing_is_hidden =
      tx.keeps_rule("no person or new login is saved under a hidden character", nothing_is_hidden)
    proved require kept_nothing_is_hidden

    declarations_are_final = declarations.all_old_rows(before.declarations, _ => false)
    kept_declarations_are_final =
      tx.keeps_rule("a closed declaration never changes", declarations_are_final)
    proved require kept_declarations_are_final

    closed_after_ending = declarations.all_changes(before.declarations, ((firm, month), _, _) => {
      before.is_admin(firm, tx.user_id) and month < time.date(tx.now).year_month()
    })

    kept_closed_after_ending = tx.keeps_rule(
      "only a firm's administrators close its month, once that has ended",
      closed_after_ending,
    )
    proved require kept_closed_after_ending

    rules_stay_fixed = rulebooks.all_changes(
      before.rulebooks,
      (start, _, _) => not after.reaches_closed_month(start),
    )
    kept_rules_stay_fixed = tx.keeps_rule("a closed month's rules never change", rules_stay_fixed)
    proved require kept_rules_stay_fixed

    adjustments_are_final = adjustments.all_changes(
      before.adjustments,
      ((firm, _, _), was, _) => was is none and before.is_admin(firm, tx.user_id),
    )
    kept_adjustments_are_final = tx.keeps_rule(
      "only a firm's administrators cause its adjustments, and none is changed",
      adjustments_are_final,
    )
    proved require kept_adjustments_are_final

    // These would take a walk through whole tables to test, so they're proved and never run.
    if not tx.skips_proof {
      proved require keeps_closed_rules(before, after)
      proved require keeps_drafts(before, after)
      proved require if before.adds_up() and backs_used_drafts(before, after) { after.adds_up() }
    }
  }
}
