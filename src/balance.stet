// The rule that a declaration and its adjustments come to the month's count, and what its proof
// needs. `State.rules` has every route prove it. Nothing here runs.
part of state

// Each closed month's declaration and adjustments add up, on every line, to its count as the
// records stand now. No other month has been adjusted.
pub spec fn State.adds_up(self) -> Bool {
  every key: (Text, YearMonth) {
    every heading: Heading { @line_adds_up(key.0, key.1, heading) }
  }
}

spec fn State.line_adds_up(self, firm: Str, month: YearMonth, heading: Heading) -> Bool {
  adjusted = adjusted_by(@adjustments, firm, month, heading)
  declaration = @declarations.row((firm, month)) else return adjusted == 0
  @are_rules_fixed(month)
    and declaration.tally.of(heading) + adjusted == @true_count(firm, month, heading)
}

pub proof fn a_new_state_adds_up() { claim State {}.adds_up() }

// Whether the draft can be trusted for as long as its revision is the firm's. That's true when it's
// counted, and every change keeps it true.
spec fn State.backs(self, draft: Draft) -> Bool {
  firm = @firms.row(draft.firm) else return false
  draft.revision <= firm.revision
    and if draft.revision == firm.revision and draft.month == firm.open_month {
      every heading: Heading {
        draft.tally.of(heading)
          == headcount(firm_sightings(@logins, draft.firm, draft.month), draft.rules, heading)
      }
    }
}

spec fn keeps_drafts(before: State, after: State) -> Bool {
  every draft: Draft {
    if before.backs(draft) { after.backs(draft) }
  }
}

// A month is counted before the change that closes it, so no proof of one change can know where its
// draft came from. It's taken to be from `State.draft`, on this state or an earlier one.
spec fn backs_used_drafts(before: State, after: State) -> Bool {
  every firm: Text {
    if after.used_drafts.row(firm) is some(draft) { before.backs(draft) }
  }
}

// ## Saving a login

// Whether the only difference is that the firm's login `was` has been replaced by `now`.
spec fn replaces_login(
  before: Logins,
  after: Logins,
  firm: Str,
  id: Str,
  was: Login,
  now: Login,
) -> Bool {
  (every month: YearMonth {
    have_same_members(
      firm_sightings(before, firm, month),
      other_sightings(before, firm, id, month) + login_sightings(id, was, month),
    )
  })
    and (every month: YearMonth {
      have_same_members(
        firm_sightings(after, firm, month),
        other_sightings(before, firm, id, month) + login_sightings(id, now, month),
      )
    })
    and leaves_other_firms(before, after, firm)
}

spec fn leaves_other_firms(before: Logins, after: Logins, firm: Str) -> Bool {
  every key: (Text, YearMonth) {
    key.0 == firm
      or have_same_members(
        firm_sightings(before, key.0, key.1),
        firm_sightings(after, key.0, key.1),
      )
  }
}

proof fn saving_a_login(before: Logins, after: Logins, firm: Str, id: Str, was: Login, now: Login) {
  require after.differs_only_at(before, (firm, id)) and identical(after.row((firm, id)), some(now))
  require if before.row((firm, id)) is some(login) {
    identical(login, was)
  } else {
    was.grants.is_empty()
  }

  claim replaces_login(before, after, firm, id, was, now)
}

proof fn corrections_add_up(
  before: State,
  after: State,
  firm: Str,
  id: Str,
  was: Login,
  now: Login,
) {
  require identical(after, State {
    ..before,
    firms: after.firms,
    logins: after.logins,
    adjustments: after.adjustments,
  })

  require replaces_login(before.logins, after.logins, firm, id, was, now)
  require State { ..before, adjustments: after.adjustments }.has_adjusted(
    before.adjustments,
    firm,
    id,
    was,
    now,
    before.declarations.contents().keys(),
  )
  claim every key: (Text, YearMonth) {
    every heading: Heading {
      if before.line_adds_up(key.0, key.1, heading) { after.line_adds_up(key.0, key.1, heading) }
    }
  } by {
    (owner, month) = key
    rules = rules_in_force(before.rulebooks, month)
    earlier = firm_sightings(before.logins, owner, month)
    later = firm_sightings(after.logins, owner, month)
    if owner == firm {
      rest = other_sightings(before.logins, firm, id, month)
      headcounts_agree(earlier, rest + login_sightings(id, was, month), rules, rules)
      headcounts_agree(later, rest + login_sightings(id, now, month), rules, rules)
    } else {
      headcounts_agree(earlier, later, rules, rules)
    }
  }
}

// A change to one firm has to raise its revision, or else leave its open month as it was.
proof fn revisions_cover_changes(before: State, after: State, firm: Str) {
  require after.firms.differs_only_at(before.firms, firm)
    and leaves_other_firms(before.logins, after.logins, firm)
  require before.firms.row(firm) is some(was)
    and after.firms.row(firm) is some(now)
    and (now.revision > was.revision
      or (now.revision == was.revision
        and now.open_month == was.open_month
        and have_same_members(
          firm_sightings(before.logins, firm, was.open_month),
          firm_sightings(after.logins, firm, was.open_month),
        )))
  claim every draft: Draft {
    if before.backs(draft) { after.backs(draft) }
  } by {
    earlier = firm_sightings(before.logins, draft.firm, draft.month)
    later = firm_sightings(after.logins, draft.firm, draft.month)
    if have_same_members(earlier, later) {
      headcounts_agree(earlier, later, draft.rules, draft.rules)
    }
  }
}
