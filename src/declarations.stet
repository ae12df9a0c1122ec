// A firm's closed months.
part of state

pub data Declaration { closed_at: Moment, closed_by: Text, tally: Tally }

type Declarations = store.Table<(Text, YearMonth), Declaration, store.InMemory, DeclarationIndexes>

data DeclarationIndexes { month: store.Index<YearMonth> }

DeclarationIndexes is store.Indexes<(Text, YearMonth), Declaration> {
  fn add_keys(edit self, key: (Text, YearMonth), _declaration: Declaration) { @month.add(key.1) }
}

pub fn State.declaration(self, viewer: Viewer, month: YearMonth) -> Declaration {
  error.found(@declarations.get((viewer.firm, month)))
}

// What was declared on one line, if the month is closed.
pub spec fn State.declared(self, firm: Str, month: YearMonth, heading: Heading) -> Int? {
  (try @declarations.row((firm, month))).tally.of(heading)
}

pub fn State.closed_months(self, viewer: Viewer, paging: Paging) -> store.Page<YearMonth> {
  @declarations.all()
    .under(viewer.firm).page<YearMonth>(paging.from, paging.limit, ((_, month), _) => month)
}

// A month's count, and what it was worked out from. A large firm takes too long to count while
// other writers wait, so that's done before the change that closes the month.
pub type Draft { firm: Text, month: YearMonth, revision: Int, rules: Rulebook, tally: Tally }

pub fn State.draft(self, viewer: Viewer, month: YearMonth) -> Draft {
  claim result.firm == viewer.firm and result.month == month and @backs(result)

  Draft {
    firm: viewer.firm,
    month,
    revision: @firm(viewer).revision,
    rules: @rules_for(month),
    tally: @count(viewer, month),
  }
}

pub fn State.close(edit self, editor: Editor, tx: Tx, draft: Draft) {
  require draft.firm == editor.viewer.firm
  claim if succeeds and (old self).adds_up() and (old self).backs(draft) { @adds_up() }
  claim if succeeds {
    @used_drafts.row(draft.firm) is some(used) and identical(used, draft)
  }

  claim if succeeds { keeps_drafts(old self, self) }

  month = draft.month
  var firm = @firm(editor.viewer)
  if @declarations.has((draft.firm, month)) {
    fail error.conflict("That month is already closed.", code: "closed")
  }

  if month != firm.open_month {
    fail error.conflict("Months close in order, from the firm's first.", code: "out_of_order")
  }

  if month >= time.date(tx.now).year_month() {
    fail error.conflict("That month hasn't ended.", code: "not_ended")
  }

  if draft.revision != firm.revision or draft.rules != @rules_for(month) {
    fail error.conflict("The month changed while it was counted. Try again.", code: "changed")
  }

  spec sightings = firm_sightings(@logins, draft.firm, month)
  proof headcounts_agree(sightings, sightings, draft.rules, rules_in_force(@rulebooks, month))
  @used_drafts.put(draft.firm, proof_only(draft))
  @declarations.insert((draft.firm, month), Declaration {
    closed_at: tx.now,
    closed_by: tx.user_id,
    tally: draft.tally,
  })

  firm.open_month = month.plus_months(1) else panic("a month that has ended has another after it")
  firm.revision += 1
  @firms.put(draft.firm, firm)
}
