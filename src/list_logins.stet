// The logins and people that a vendor's list names.
part of state

// Adds them with no grants, along with any of their holders who are unknown too. Returns how many
// logins and how many people that was.
fn State.add_unknown_logins(
  edit self,
  editor: Editor,
  edit tx: Tx,
  vendor: Code,
  entries: [Entry],
  mentions: FirstMentions,
) -> (Int, Int) {
  spec firm = editor.viewer.firm
  claim if succeeds { only_adds_logins(old @logins, @logins, firm, vendor) }
  claim if succeeds {
    every entry in entries { has_login(@logins, firm, vendor, entry.name) }
  }

  claim if succeeds { only_saves_records(old self, self, firm) }

  var new_logins = 0, new_people = 0
  for at, entry in entries {
    invariant only_saves_records(old self, self, firm)

    if @find_login(editor.viewer, vendor, entry.name) is not none { continue }
    check_identifier(entry.name, at, "name")
    if entry.holder is some(:person(given))
        and @find_person(editor.viewer, given.reference) is none {
      (first, person) = mentions[unicode.name_key(given.reference)]
      check_identifier(person.reference, first, "holder.reference")
      @save_person(editor, tx.new_id(), Person { reference: person.reference, name: person.name })
      new_people += 1
    }

    holder = match entry.holder {
      some(listed) => @find_holder(editor.viewer, listed) else panic("the person has been added")
      none => Holder.unlinked
    }

    id = tx.new_id()
    if @logins.has((editor.viewer.firm, id)) { panic("a new id isn't in use") }
    @save_login(editor, tx, id, Login(vendor, entry.name, holder))
    new_logins += 1
  }

  (new_logins, new_people)
}

// The saved names of the logins whose listed holder holds them on no day of the month. A login that
// the list has just added is never one.
fn State.mismatches(
  self,
  viewer: Viewer,
  vendor: Code,
  month: YearMonth,
  entries: [Entry],
) -> List<Name> {
  var names = List<Name>()
  for entry in entries {
    listed = entry.holder else continue
    (_, login) = @find_login(viewer, vendor, entry.name) else panic("the login has been added")
    is_held = @find_holder(viewer, listed) is some(holder) and login.holders_in(month).has(holder)
    if not is_held { names.push(login.name) }
  }

  names.sorted()
}

// The holder as it's saved. It's none for a person who is unknown.
fn State.find_holder(self, viewer: Viewer, listed: ListedHolder) -> Holder? {
  match listed {
    :person(person) => :person(try @find_person(viewer, person.reference))
    :marked(:terminal) => :terminal
    :marked(:program) => :program
  }
}
