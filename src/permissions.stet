// Who may do what. A firm's tables are private to this module and its other parts, whose functions
// take the firm from a Viewer or an Editor. So a handler can't skip the check.
part of state

// The role of the exchange's staff. Everyone else has role 0.
pub const staff_role = 1

// Someone who may read a firm's records: one of its administrators, or the exchange's staff.
pub check Viewer { pub readonly firm: Text }

// Someone who may also change them. Staff may not, since they're what the firm declares.
pub check Editor { pub readonly viewer: Viewer }

pub fn State.viewer(self, caller: http.SignedIn<Text>, firm: Str) -> Viewer {
  claim succeeds
    == (@firms.has(firm) and (caller.role >= staff_role or @admins.has((firm, caller.id))))
  claim if succeeds { result.firm == firm }

  @admit(caller.id, caller.role, firm)
}

pub fn State.editor(self, tx: Tx, firm: Str) -> Editor {
  claim succeeds == (@firms.has(firm) and @admins.has((firm, tx.user_id)))
  claim if succeeds { result.viewer.firm == firm }

  viewer = @admit(tx.user_id, tx.role, firm)
  if not @is_admin(firm, tx.user_id) {
    fail error.forbidden("Only the firm's administrators can do that.")
  }

  Editor { viewer }
}

// Another firm gets 404, as if it didn't exist.
fn State.admit(self, member: Str, role: Int, firm: Str) -> Viewer {
  if not @firms.has(firm) or not (role >= staff_role or @is_admin(firm, member)) {
    fail error.not_found()
  }

  Viewer { firm }
}

fn State.is_admin(self, firm: Str, member: Str) -> Bool { @admins.has((firm, member)) }
