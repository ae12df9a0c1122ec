// The routes that load a vendor's monthly list.
import json { Json }
import time { YearMonth }
import server/http { Request, Response, SignedIn }
import server/verbs { Verbs }
import ./names { Code }
import ./state { database, Entry }

pub fn add_routes(edit router: http.Router<Text>) {
  router.with(http.Options { max_body: 8 << 20 }, group => {
    group.write("PUT /firms/:firm/lists/:vendor/:month", load)
  })
}

data VendorList is Json { logins: List<Entry> }

fn load(
  caller: SignedIn<Text>,
  request: Request,
  firm: Str,
  vendor: Code,
  month: YearMonth,
  body: http.Later<VendorList>,
) -> Response {
  // The body can be long, so a stranger's isn't parsed.
  _ = database.state().viewer(caller, firm)
  list = body.read()
  database.write(request, caller, (state, tx) => {
    http.json_of(200, state.load_list(state.editor(tx, firm), edit tx, vendor, month, list.logins))
  })
}
