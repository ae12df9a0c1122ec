// The firms, and who administers each.
part of state

// ## Firms

pub data Firm {
  name: Name,
  first_month: YearMonth,  // the first that it has to declare
  open_month: YearMonth,   // the first that it hasn't closed
  revision: Int = 0,       // This goes up whenever the open month's usage may have changed.
  grant_count: Int = 0,
  adjustment_lines: Int = 0,  // in all of its adjustments together
}

pub fn Firm.new(name: Name, first_month: YearMonth) -> Firm {
  Firm { name, first_month, open_month: first_month }
}

pub fn State.firm(self, viewer: Viewer) -> Firm {
  @firms.get(viewer.firm) else panic("a firm is never removed")
}

// The ids of the firms that the caller may see.
pub fn State.firm_ids(self, caller: http.SignedIn<Text>, paging: Paging) -> store.Page<Text> {
  if caller.role >= staff_role {
    return @firms.all().page<Text>(paging.from, paging.limit, (id, _) => id)
  }

  @admins.all_with_key(it => it.member, caller.id).page<Text>(
    paging.from,
    paging.limit,
    ((firm, _), _) => firm,
  )
}

// Returns the new firm's id.
pub fn State.add_firm(edit self, edit tx: Tx, take firm: Firm) -> Text {
  if tx.role < staff_role { fail error.forbidden() }
  id = tx.new_id()
  @firms.insert(id, firm)
  id
}

// ## Administrators
// Staff may appoint and dismiss them too, so a firm that loses its last one isn't locked out.

const max_admins = 100
const max_admin_changes = 10_000  // Staff may go past this.

type Admins = store.Table<(Text, Text), Appointment, store.InMemory, AdminIndexes>

data Appointment { at: Moment }
data AdminIndexes { member: store.Index<Text> }

AdminIndexes is store.Indexes<(Text, Text), Appointment> {
  fn add_keys(edit self, key: (Text, Text), _appointment: Appointment) { @member.add(key.1) }
}

pub type AdminAction = appointed | dismissed

// An entry in a firm's list of appointments.
pub data AdminChange {
  made_at: Moment,
  made_by: Text,
  by_staff: Bool,
  member: Text,
  change: AdminAction,
}

pub AdminChange is Json

type AdminChanges = store.Table<(Text, Int), AdminChange>  // numbered from 0

pub fn State.admin_ids(self, viewer: Viewer) -> List<Text> {
  @admins.all().under(viewer.firm).map(row => row.key().1)
}

pub fn State.admin_changes_page(self, viewer: Viewer, paging: Paging) -> store.Page<AdminChange> {
  @admin_changes.all()
    .under(viewer.firm).page<AdminChange>(paging.from, paging.limit, (_, entry) => entry)
}

pub fn State.appoint(edit self, tx: Tx, firm: Str, member: Str) {
  _ = @admit(tx.user_id, tx.role, firm)
  if tx.members.get(member) is none {
    fail error.bad_request("No account has that id.", code: "unknown_member")
  }

  if @is_admin(firm, member) { return }
  check_quota(@admins.count_under(firm) + 1, max_admins)
  @list_admin_change(tx, firm, member, :appointed)
  @admins.insert((firm, member), Appointment { at: tx.now })
}

pub fn State.dismiss(edit self, edit tx: Tx, firm: Str, member: Str) {
  _ = @admit(tx.user_id, tx.role, firm)
  if not @is_admin(firm, member) { fail error.not_found() }
  @list_admin_change(tx, firm, member, :dismissed)
  @admins.remove((firm, member))
  tx.withhold_stored_responses(member)
}

fn State.list_admin_change(edit self, tx: Tx, firm: Str, member: Str, change: AdminAction) {
  by_staff = tx.role >= staff_role
  listed = @admin_changes.count_under(firm)
  if not by_staff { check_quota(listed + 1, max_admin_changes) }
  @admin_changes.insert((firm, listed), AdminChange {
    made_at: tx.now,
    made_by: tx.user_id,
    by_staff,
    member,
    change,
  })
}
