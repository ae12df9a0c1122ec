// Helpers for the tests that call the server.
import server/scenarios { TestClient, anonymous, as_user }

pub const staff_settings: List<Text> = ["STAFF_NAME=exchange", "STAFF_PASSWORD=exchange password"]

pub fn sign_up(name: Str) -> TestClient {
  as_user(name).with_login(anonymous().post("/join", "name={name}&password={name}+password", :form))
}

pub fn log_in(name: Str) -> TestClient {
  as_user(name)
    .with_login(anonymous().post("/login", "name={name}&password={name}+password", :form))
}

pub fn staff() -> TestClient { log_in("exchange") }

// Lists some feeds and vendors. From 2020, depth contains top, and bonds and swaps are a bundle.
pub fn publish_catalog() {
  exchange = staff()
  for feed in ["top", "depth", "bonds", "swaps"] {
    expect exchange.put("/feeds/{feed}", `{"name":"A feed"}`).status() == 200
  }

  for vendor in ["wire", "tape", "beam"] {
    expect exchange.put("/vendors/{vendor}", `{"name":"A vendor"}`).status() == 200
  }

  terms = `{"contains":{"depth":["top"]},"bundles":[{"code":"rates","feeds":["bonds","swaps"]}]}`
  expect exchange.put("/rules/2020-01", terms).body == terms
}
