// The routes for what the exchange publishes to every firm.
import error
import json { Json }
import server/http { Request, Response, Staff }
import server/verbs { Verbs }
import ./names { Code, Name }
import ./state { database }

const max_feeds = 500

pub fn add_routes(edit router: http.Router<Text>) { router.write("PUT /feeds/:code", put_feed) }

data Naming is Json { name: Name }
data Listing is Json { code: Code, name: Name }

fn put_feed(caller: Staff<Text>, request: Request, code: Code, naming: Naming) -> Response {
  database.write(request, caller, (state, _) => {
    state.feeds.put(code, naming.name)
    if state.feeds.size() > max_feeds {
      fail error.conflict("There can be at most {max_feeds} feeds.", code: "quota")
    }

    http.json_of(200, Listing { code, name: naming.name })
  })
}
