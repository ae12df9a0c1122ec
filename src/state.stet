// The stored data. Each table's rows, and the code that reads and changes them, are in a part.
part change_rules  // what every change has to follow
part permissions   // who may read or change a firm's records
part firms         // firms and their administrators
part records       // people and logins, and a month's count of them
part excerpts      // reading a month a few users at a time
part rulebooks     // the exchange's counting rules for each month
part declarations  // closing a month
part adjustments   // late corrections to closed months
part recount       // how a correction changes a count
part lists         // loading a vendor's list, in the steps below
part list_entries  // checking it
part list_logins   // adding its logins and people
part list_grants   // changing their grants
part list_report   // saying what changed

// These are only for proofs.
part balance
part correction_proof
part list_proof

import error
import json { Json }
import time { Date, YearMonth }
import unicode
import server/http
import server/saved_state { Tx }
import server/store
import ./api { check_quota, Paging }
import ./census {
  feeds_of, have_same_members, headcount, headcounts_agree, login_sightings, recount_is_local,
  share, Sighting,
}
import ./login { give_on, Grant, Holder, Login }
import ./names { Code, hides_nothing, Name }
import ./period { Period }
import ./rulebook { Product, repeats_are_free, Rulebook }
import ./sums { sums_agree }
import ./tally { Heading, Summary, Tally }
import ./usage { equal_usages_agree, Usage, User, user_for }

// The key of each of a firm's rows begins with the firm's id.
pub type State {
  pub feeds: store.Table<Code, Name> = store.Table(),
  pub vendors: store.Table<Code, Name> = store.Table(),
  rulebooks: Rulebooks = store.Table(),
  firms: store.Table<Text, Firm> = store.Table(),
  admins: Admins = store.Table(),
  admin_changes: AdminChanges = store.Table(),
  people: store.Table<(Text, Text), Person, store.InMemory, PersonIndexes> = store.Table(),
  logins: Logins = store.Table(),
  loads: Loads = store.Table(),
  declarations: Declarations = store.Table(),
  adjustments: Adjustments = store.Table(),

  // For proofs, the draft that each firm last closed a month with. The rows hold nothing as it
  // runs.
  used_drafts: store.Table<Text, ProofOnly<Draft>, store.Unsaved> = store.Table(),
}

// Early releases stored `latest_closed`, which the declarations' index by month has replaced. Their
// data only opens while it's listed here.
pub State is store.Tables { removed = ["latest_closed"] }

pub const database = saved_state.Database<State>.new()
