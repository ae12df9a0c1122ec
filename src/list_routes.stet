// The routes that load a vendor's monthly list, preview that, and show which have been loaded.
import json { Json }
import time { YearMonth }
import server/http { Request, Response, SignedIn }
import server/verbs { Verbs }
import ./api { Page, Paging }
import ./names { Code }
import ./state { database, Entry, Load }

pub fn add_routes(edit router: http.Router<Text>) {
  router.read("GET /firms/:firm/lists", list_loads)
  router.with(http.Options { max_body: 8 << 20 }, group => {
    group.write("PUT /firms/:firm/lists/:vendor/:month", load)
    group.write("POST /firms/:firm/lists/:vendor/:month/preview", preview)
  })
}

data VendorList is Json { logins: List<Entry> }

// The body can be long, so a stranger's isn't parsed.
fn entries_in(body: http.Later<VendorList>, caller: SignedIn<Text>, firm: Str) -> List<Entry> {
  _ = database.state().viewer(caller, firm)
  body.read().logins
}

fn load(
  caller: SignedIn<Text>,
  request: Request,
  firm: Str,
  vendor: Code,
  month: YearMonth,
  body: http.Later<VendorList>,
) -> Response {
  entries = entries_in(body, caller, firm)
  database.write(request, caller, (state, tx) => {
    http.json_of(200, state.load_list(state.editor(tx, firm), edit tx, vendor, month, entries))
  })
}

// This makes the load and then discards it, so the two can't come to differ. It's a `change` and
// not a `write`, so that an idempotency key has no effect on it.
fn preview(
  caller: SignedIn<Text>,
  firm: Str,
  vendor: Code,
  month: YearMonth,
  body: http.Later<VendorList>,
) -> Response {
  entries = entries_in(body, caller, firm)
  database.change(caller, (state, tx) => {
    tx.dry_run()
    http.json_of(200, state.load_list(state.editor(tx, firm), edit tx, vendor, month, entries))
  })
}

data LoadView is Json { vendor: Text, month: YearMonth, loaded_at: Moment, loaded_by: Text }

fn list_loads(
  caller: SignedIn<Text>,
  request: Request,
  firm: Str,
  paging: Paging,
) -> Page<LoadView> {
  database.read(request, state => {
    page = state.loads_page(state.viewer(caller, firm), paging)
    items = page.items.map(((month, vendor, Load { loaded_at, loaded_by })) => LoadView {
      vendor,
      month,
      loaded_at,
      loaded_by,
    })

    Page { items, next: page.next }
  })
}
