// The routes for firms and their administrators.
import json { Json }
import time { YearMonth }
import server/http { Created, Reply, Request, Response, SignedIn, Staff }
import server/verbs { Verbs }
import ./api { Page, Paging }
import ./names { Name }
import ./state { AdminChange, database, Firm, State, Viewer }

pub fn add_routes(edit router: http.Router<Text>) {
  router.write("POST /firms", add_firm)
  router.read("GET /firms", list_firms)
  router.read("GET /firms/:firm", show_firm)
  router.write("PUT /firms/:firm/admins/:member", appoint)
  router.write("DELETE /firms/:firm/admins/:member", dismiss)
  router.read("GET /firms/:firm/appointments", list_appointments)
}

// `admin` is an account's id, and not its name, which anyone might have taken first.
data NewFirm is Json { name: Name, first_month: YearMonth, admin: Text }

data FirmView is Json {
  id: Text,
  name: Name,
  first_month: YearMonth,
  open_month: YearMonth,
  admins: List<Text>,
}

fn view(state: State, viewer: Viewer) -> FirmView {
  Firm { name, first_month, open_month, .. } = state.firm(viewer)
  FirmView { id: viewer.firm, name, first_month, open_month, admins: state.admin_ids(viewer) }
}

fn add_firm(caller: Staff<Text>, request: Request, new: NewFirm) -> Response {
  NewFirm { name, first_month, admin } = new
  database.write(request, caller, (state, tx) => {
    id = state.add_firm(edit tx, Firm(name, first_month))
    state.appoint(tx, id, admin)
    Created(FirmView { id, name, first_month, open_month: first_month, admins: [admin] }).respond()
  })
}

fn list_firms(caller: SignedIn<Text>, request: Request, paging: Paging) -> Page<FirmView> {
  database.read(request, state => {
    ids = state.firm_ids(caller, paging)
    Page { items: ids.items.map(id => view(state, state.viewer(caller, id))), next: ids.next }
  })
}

fn show_firm(caller: SignedIn<Text>, request: Request, firm: Str) -> FirmView {
  database.read(request, state => view(state, state.viewer(caller, firm)))
}

fn appoint(caller: SignedIn<Text>, request: Request, firm: Str, member: Str) -> Response {
  database.write(request, caller, (state, tx) => {
    state.appoint(tx, firm, member)
    http.empty(204)
  })
}

fn dismiss(caller: SignedIn<Text>, request: Request, firm: Str, member: Str) -> Response {
  database.write(request, caller, (state, tx) => {
    state.dismiss(edit tx, firm, member)
    http.empty(204)
  })
}

fn list_appointments(
  caller: SignedIn<Text>,
  request: Request,
  firm: Str,
  paging: Paging,
) -> Page<AdminChange> {
  database.read(request, state => {
    page = state.admin_changes_page(state.viewer(caller, firm), paging)
    Page { items: page.items, next: page.next }
  })
}
