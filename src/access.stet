// Who may do what. A firm's tables are private to this module and its other parts, whose functions
// take the firm from a Viewer or an Editor. So a handler can't skip the check.
part of state

// Someone who may read a firm's records: one of its administrators, or the exchange's staff.
pub check Viewer { pub readonly firm: Text }

// Someone who may also change them. Staff may not, since they're what the firm declares.
pub check Editor { pub readonly viewer: Viewer }

pub fn State.viewer(self, caller: http.SignedIn<Text>, firm: Str) -> Viewer {
  claim succeeds
    == (@firms.has(firm) and (caller.role >= staff_role or @admins.has((firm, caller.id))))
  claim if succeeds { result.firm == firm }

  @admit(caller.id, caller.role, firm)
}

pub fn State.editor(self, tx: Tx, firm: Str) -> Editor {
  claim succeeds == (@firms.has(firm) and @admins.has((firm, tx.user_id)))
  claim if succeeds { result.viewer.firm == firm }

  viewer = @admit(tx.user_id, tx.role, firm)
  if not @is_admin(firm, tx.user_id) {
    fail error.forbidden("Only the firm's administrators can do that.")
  }

  Editor { viewer }
}

// Another firm gets 404, as if it didn't exist.
fn State.admit(self, member: Str, role: Int, firm: Str) -> Viewer {
  if not @firms.has(firm) or not (role >= staff_role or @is_admin(firm, member)) {
    fail error.not_found()
  }

  Viewer { firm }
}

fn State.is_admin(self, firm: Str, member: Str) -> Bool { @admins.has((firm, member)) }

// ## Firms

pub fn State.firm(self, viewer: Viewer) -> Firm {
  @firms.get(viewer.firm) else panic("a firm is never removed")
}

// The ids of the firms that the caller may see.
pub fn State.firm_ids(self, caller: http.SignedIn<Text>, paging: Paging) -> store.Page<Text> {
  if caller.role >= staff_role {
    return @firms.all().page<Text>(paging.from, paging.limit, (id, _) => id)
  }

  @admins.all_with_key(it => it.member, caller.id).page<Text>(
    paging.from,
    paging.limit,
    ((firm, _), _) => firm,
  )
}

// Returns the new firm's id.
pub fn State.add_firm(edit self, edit tx: Tx, take firm: Firm) -> Text {
  if tx.role < staff_role { fail error.forbidden() }
  id = tx.new_id()
  @firms.insert(id, firm)
  id
}

// ## Administrators
// Staff may appoint and dismiss them too, so a firm that loses its last one isn't locked out.

const max_admins = 100
const max_admin_changes = 10_000  // Staff may go past this.

pub type AdminAction = appointed | dismissed

// An entry in a firm's list of appointments.
pub data AdminChange {
  made_at: Moment,
  made_by: Text,
  by_staff: Bool,
  member: Text,
  change: AdminAction,
}

pub AdminChange is Json

type AdminChanges = store.Table<(Text, Int), AdminChange>  // numbered from 0

pub fn State.admin_ids(self, viewer: Viewer) -> List<Text> {
  @admins.all().under(viewer.firm).map(row => row.key().1)
}

pub fn State.admin_changes_page(self, viewer: Viewer, paging: Paging) -> store.Page<AdminChange> {
  @admin_changes.all()
    .under(viewer.firm).page<AdminChange>(paging.from, paging.limit, (_, entry) => entry)
}

pub fn State.appoint(edit self, tx: Tx, firm: Str, member: Str) {
  _ = @admit(tx.user_id, tx.role, firm)
  if tx.members.get(member) is none {
    fail error.bad_request("No account has that id.", code: "unknown_member")
  }

  if @is_admin(firm, member) { return }
  check_quota(@admins.count_under(firm) + 1, max_admins)
  @list_admin_change(tx, firm, member, :appointed)
  @admins.insert((firm, member), Appointment { at: tx.now })
}

pub fn State.dismiss(edit self, edit tx: Tx, firm: Str, member: Str) {
  _ = @admit(tx.user_id, tx.role, firm)
  if not @is_admin(firm, member) { fail error.not_found() }
  @list_admin_change(tx, firm, member, :dismissed)
  @admins.remove((firm, member))
  tx.withhold_stored_responses(member)
}

fn State.list_admin_change(edit self, tx: Tx, firm: Str, member: Str, change: AdminAction) {
  by_staff = tx.role >= staff_role
  listed = @admin_changes.count_under(firm)
  if not by_staff { check_quota(listed + 1, max_admin_changes) }
  @admin_changes.insert((firm, listed), AdminChange {
    made_at: tx.now,
    made_by: tx.user_id,
    by_staff,
    member,
    change,
  })
}
