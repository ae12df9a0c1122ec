// Helpers for the tests that call the server.
import server/scenarios { TestClient, anonymous, as_user }

pub const staff_settings: List<Text> = ["STAFF_NAME=exchange", "STAFF_PASSWORD=exchange password"]

pub fn sign_up(name: Str) -> TestClient {
  as_user(name).with_login(anonymous().post("/join", "name={name}&password={name}+password", :form))
}

pub fn log_in(name: Str) -> TestClient {
  as_user(name)
    .with_login(anonymous().post("/login", "name={name}&password={name}+password", :form))
}

pub fn staff() -> TestClient { log_in("exchange") }
