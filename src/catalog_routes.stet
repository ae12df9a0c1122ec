// The routes for what the exchange publishes to every firm: feeds, vendors and counting rules.
import error
import json { Json }
import time { YearMonth }
import server/http { Request, Response, SignedIn, Staff }
import server/store
import server/verbs { Verbs }
import ./api { check_quota }
import ./names { Code, Name }
import ./rulebook { Rulebook, WrittenRules }
import ./state { database, State }

const max_listings = 500

pub fn add_routes(edit router: http.Router<Text>) {
  router.read("GET /feeds", list_feeds)
  router.write("PUT /feeds/:code", put_feed)
  router.read("GET /vendors", list_vendors)
  router.write("PUT /vendors/:code", put_vendor)
  router.read("GET /rules/:month", show_rules)
  router.write("PUT /rules/:month", put_rules)
}

data Naming is Json { name: Name }
data Listing is Json { code: Code, name: Name }
data Listings is Json { items: List<Listing> }

fn list_feeds(_: SignedIn<Text>, request: Request) -> Listings {
  database.read(request, state => listings_in(state.feeds))
}

fn put_feed(caller: Staff<Text>, request: Request, code: Code, naming: Naming) -> Response {
  database.write(request, caller, (state, _) => put_listing(edit state.feeds, code, naming.name))
}

fn list_vendors(_: SignedIn<Text>, request: Request) -> Listings {
  database.read(request, state => listings_in(state.vendors))
}

fn put_vendor(caller: Staff<Text>, request: Request, code: Code, naming: Naming) -> Response {
  database.write(request, caller, (state, _) => put_listing(edit state.vendors, code, naming.name))
}

fn listings_in(names: store.Table<Code, Name>) -> Listings {
  Listings { items: names.all().map(row => Listing { code: row.key(), name: row.value() }) }
}

fn put_listing(edit names: store.Table<Code, Name>, code: Code, name: Name) -> Response {
  names.put(code, name)
  check_quota(names.size(), max_listings)
  http.json_of(200, Listing { code, name })
}

fn show_rules(_: SignedIn<Text>, request: Request, month: YearMonth) -> WrittenRules {
  database.read(request, state => state.rules_for(month).written)
}

fn put_rules(
  caller: Staff<Text>,
  request: Request,
  month: YearMonth,
  written: WrittenRules,
) -> Response {
  claim before State.publish_rules(_, start, rules) { start == month and rules.follows(written) }

  // Feeds are never removed, so this needn't be checked again in the change.
  database.read(request, state => {
    error.check(
      written.feeds().all(feed => state.feeds.has(feed)),
      "The rules name a feed that isn't listed.",
      code: "unknown_feed",
    )
  })

  rules = request.compute(() => Rulebook(written) catch flaw {
    fail error.bad_request(flaw.explanation, code: "{flaw}")
  })

  prove rules.follows(written)
  database.write(request, caller, (state, _) => {
    state.publish_rules(month, rules)
    http.json_of(200, rules.written)
  })
}
