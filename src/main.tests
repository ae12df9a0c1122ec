// These tests run the real server on a simulated network, disk and clock. It starts on 2027-03-01.
import server/scenarios { anonymous }
import ./clients { publish_catalog, sign_up, staff, staff_settings }

with scenarios

fn with_server(scene: fn()) {
  scenarios.run(main, settings: staff_settings, () => {
    publish_catalog()
    scene()
  })
}

test "only staff list a feed" {
  with_server(() => {
    naming = `{"name":"Best prices"}`
    expect anonymous().put("/feeds/top", naming).status() == 401
    expect sign_up("ann").put("/feeds/top", naming).status() == 403
    expect staff().put("/feeds/top", naming).body == `{"code":"top","name":"Best prices"}`
    expect staff().put("/feeds/TOP", naming).status() == 404
  })
}

test "anyone who's signed in can read the catalog" {
  with_server(() => {
    ann = sign_up("ann")
    expect ann.get("/feeds").int_at("items.size") == 4
    expect ann.get("/vendors").text_at("items.0.code") == "beam"
    expect anonymous().get("/feeds").status() == 401
  })
}

test "rules apply from their month until the next ones do" {
  with_server(() => {
    exchange = staff()
    expect exchange.put("/rules/2027-06", `{"contains":{"swaps":["bonds"]}}`).status() == 200
    expect exchange.get("/rules/2019-12").body == `{"contains":{},"bundles":[]}`
    expect exchange.get("/rules/2027-05").text_at("bundles.0.code") == "rates"
    expect exchange.get("/rules/2027-06").body == `{"contains":{"swaps":["bonds"]},"bundles":[]}`
  })
}

test "rules that can't be applied are refused" {
  with_server(() => {
    exchange = staff()
    for (terms, code) in [
      (`{"contains":{"gold":["top"]}}`, "unknown_feed"),
      (`{"contains":{"top":["gold"]}}`, "unknown_feed"),
      (`{"bundles":[{"code":"b","feeds":["top","gold"]}]}`, "unknown_feed"),
      (`{"contains":{"top":["depth"],"depth":["top"]}}`, "feed_contains_itself"),
    ] {
      reply = exchange.put("/rules/2027-06", terms)
      expect reply.status() == 400 and reply.text_at("error") == code
    }
  })
}
