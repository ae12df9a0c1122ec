// The rules that every change to the stored data has to follow. These have nothing to do with the
// exchange's counting rules.
part of state

pub State is saved_state.Stored {
  keeps_members = true

  fn rules(before: State, after: State, edit tx: Tx) {
    // A new table won't compile until it's listed here, so give it a rule.
    State {
      feeds: _,
      vendors: _,
      rulebooks: _,
      firms: _,
      admins: _,
      admin_changes: _,
      people: _,
      logins: _,
      loads: _,
      declarations: _,
      adjustments: _,
      used_drafts: _,
    } = after

    // Each rule is checked as a change is made, and every route has to prove that it keeps it. With
    // these lines in a helper, a failed proof and `stet review` would no longer say which rule.
    var kept = tx.keeps_rule(
      "only staff change the catalog, and no feed or vendor is removed",
      staff_keep_catalog(before, after, tx),
    )
    proved require kept

    kept = tx.keeps_rule(
      "only staff add a firm, and it keeps its first month",
      staff_add_firms(before, after, tx),
    )
    proved require kept

    kept = tx.keeps_rule(
      "only staff and a firm's administrators choose its administrators",
      insiders_appoint(before, after, tx),
    )
    proved require kept

    kept = tx.keeps_rule(
      "each change of a firm's administrators goes at the end of its list",
      admin_changes_are_listed(before, after, tx),
    )
    proved require kept

    kept = tx.keeps_rule(
      "a firm's list only gains real changes of its administrators, and none is changed",
      listed_admin_changes_are_true(before, after),
    )
    proved require kept

    kept = tx.keeps_rule(
      "only a firm's administrators change its records",
      admins_keep_records(before, after, tx),
    )
    proved require kept

    kept = tx.keeps_rule(
      "only a firm's administrators load its list, for a month that has begun, and none is removed",
      loads_are_true(before, after, tx),
    )
    proved require kept

    kept = tx.keeps_rule(
      "no person or new login is saved under a hidden character",
      nothing_is_hidden(before, after),
    )
    proved require kept

    kept =
      tx.keeps_rule("a closed declaration never changes", declarations_are_final(before, after))
    proved require kept

    kept = tx.keeps_rule(
      "only a firm's administrators close its month, once that has ended",
      months_close_after_ending(before, after, tx),
    )
    proved require kept

    kept =
      tx.keeps_rule("a closed month's rules never change", closed_rules_are_final(before, after))
    proved require kept

    kept = tx.keeps_rule(
      "only a firm's administrators cause its adjustments, and none is changed",
      adjustments_are_final(before, after, tx),
    )
    proved require kept

    // These would take a walk through whole tables to test, so they're proved and never run.
    if not tx.skips_proof {
      proved require keeps_closed_rules(before, after)
      proved require keeps_drafts(before, after)
      proved require if before.adds_up() and backs_used_drafts(before, after) { after.adds_up() }
    }
  }
}

fn is_by_staff(tx: Tx) -> Bool { tx.role >= staff_role }

// ## The exchange

fn staff_keep_catalog(before: State, after: State, tx: Tx) -> Bool {
  is_staff = is_by_staff(tx)
  after.feeds.all_changes(before.feeds, (code, _, _) => is_staff and after.feeds.has(code))
    and after.vendors.all_changes(
      before.vendors,
      (code, _, _) => is_staff and after.vendors.has(code),
    )
    and after.rulebooks.all_changes(before.rulebooks, (_, _, _) => is_staff)
}

fn staff_add_firms(before: State, after: State, tx: Tx) -> Bool {
  after.firms.all_changes(before.firms, (_, was, now) => if was is some(firm) {
    now?.first_month == firm.first_month
  } else {
    is_by_staff(tx)
  })
}

// ## Administrators

fn insiders_appoint(before: State, after: State, tx: Tx) -> Bool {
  after.admins.all_changes(before.admins, ((firm, _), _, _) => {
    is_by_staff(tx) or before.is_admin(firm, tx.user_id)
  })
}

// This looks at just the next entry, so a request can change one administrator of each firm.
fn admin_changes_are_listed(before: State, after: State, tx: Tx) -> Bool {
  after.admins.all_changes(before.admins, ((firm, member), _, now) => {
    next: (Text, Int) = (firm, before.admin_changes.count_under(firm))
    not before.admin_changes.has(next)
      and after.admin_changes.get(next) == AdminChange {
        made_at: tx.now,
        made_by: tx.user_id,
        by_staff: is_by_staff(tx),
        member,
        change: if now is none { :dismissed } else { :appointed },
      }
  })
}

fn listed_admin_changes_are_true(before: State, after: State) -> Bool {
  after.admin_changes.all_changes(before.admin_changes, ((firm, number), was, now) => {
    was is none
      and number == before.admin_changes.count_under(firm)
      and now is some(entry)
      and before.is_admin(firm, entry.member) != after.is_admin(firm, entry.member)
  })
}

// ## A firm's records

fn admins_keep_records(before: State, after: State, tx: Tx) -> Bool {
  after.people.all_changes(before.people, ((firm, _), _, _) => before.is_admin(firm, tx.user_id))
    and after.logins.all_changes(
      before.logins,
      ((firm, _), _, _) => before.is_admin(firm, tx.user_id),
    )
}

fn loads_are_true(before: State, after: State, tx: Tx) -> Bool {
  after.loads.all_changes(before.loads, ((firm, month, _), _, now) => {
    before.is_admin(firm, tx.user_id)
      and month <= time.date(tx.now).year_month()
      and now == Load { loaded_at: tx.now, loaded_by: tx.user_id }
  })
}

// Older rows may have a hidden character, and such a login has to stay usable, since it can't be
// renamed.
fn nothing_is_hidden(before: State, after: State) -> Bool {
  after.people.all_changes(before.people, (_, _, now) => if now is some(person) {
    hides_nothing(person.reference)
  } else {
    true
  })
    and after.logins.all_new_values(before.logins, login => login.name, name => hides_nothing(name))
}

// ## Closed months

fn declarations_are_final(before: State, after: State) -> Bool {
  after.declarations.all_old_rows(before.declarations, _ => false)
}

fn months_close_after_ending(before: State, after: State, tx: Tx) -> Bool {
  after.declarations.all_changes(before.declarations, ((firm, month), _, _) => {
    before.is_admin(firm, tx.user_id) and month < time.date(tx.now).year_month()
  })
}

fn closed_rules_are_final(before: State, after: State) -> Bool {
  after.rulebooks.all_changes(before.rulebooks, (start, _, _) => {
    not after.reaches_closed_month(start)
  })
}

fn adjustments_are_final(before: State, after: State, tx: Tx) -> Bool {
  after.adjustments.all_changes(before.adjustments, ((firm, _, _), was, _) => {
    was is none and before.is_admin(firm, tx.user_id)
  })
}
