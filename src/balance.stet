// The rule that a declaration and its adjustments come to the month's count. `State.rules` has
// every route prove it. Nothing here runs.
part of state

// Each closed month's declaration and adjustments add up, on every line, to its count as the
// records stand now. No other month has been adjusted.
pub spec fn State.adds_up(self) -> Bool {
  every key: (Text, YearMonth) {
    every heading: Heading { @line_adds_up(key.0, key.1, heading) }
  }
}

spec fn State.line_adds_up(self, firm: Str, month: YearMonth, heading: Heading) -> Bool {
  adjusted = adjusted_by(@adjustments, firm, month, heading)
  declaration = @declarations.row((firm, month)) else return adjusted == 0
  declaration.tally.of(heading) + adjusted == @true_count(firm, month, heading)
}

// What all of a month's adjustments add to one line.
spec fn adjusted_by(
  adjustments: Adjustments,
  firm: Str,
  month: YearMonth,
  heading: Heading,
) -> Int {
  opaque
  adjustments.contents().keys().sum(key => amount_at(adjustments, firm, month, heading, key))
}

spec fn amount_at(
  adjustments: Adjustments,
  firm: Str,
  month: YearMonth,
  heading: Heading,
  key: (Text, YearMonth, Int),
) -> Int {
  if key.0 == firm and key.1 == month and adjustments.row(key) is some(adjustment) {
    adjustment.tally.of(heading)
  } else {
    0
  }
}

pub proof fn a_new_state_adds_up() { claim State {}.adds_up() }

// Whether the draft can be trusted for as long as its revision is the firm's. That's true when it's
// counted, and every change keeps it true.
spec fn State.backs(self, draft: Draft) -> Bool {
  firm = @firms.row(draft.firm) else return false
  draft.revision <= firm.revision
    and if draft.revision == firm.revision and draft.month == firm.open_month {
      every heading: Heading {
        draft.tally.of(heading)
          == headcount(firm_sightings(@logins, draft.firm, draft.month), draft.rules, heading)
      }
    }
}

spec fn keeps_drafts(before: State, after: State) -> Bool {
  every draft: Draft {
    if before.backs(draft) { after.backs(draft) }
  }
}

// A month is counted before the change that closes it, so no proof of one change can know where its
// draft came from. It's taken to be from `State.draft`, on this state or an earlier one.
spec fn backs_used_drafts(before: State, after: State) -> Bool {
  every firm: Text {
    if after.used_drafts.row(firm) is some(draft) { before.backs(draft) }
  }
}
