// One story of Acme's and the exchange's passwords. Each test goes on from the one before, by
// playing the earlier chapters again.
import tasks
import server/scenarios { anonymous, as_user, power_loss, Reply, start, TestClient }
import ./scenes { with_acme }
import ./clients { change_password, log_in, restart_with_staff, staff, TestFirm, try_password }

with scenarios

fn add_feed(client: TestClient) -> Int { client.put("/feeds/metals", `{"name":"A name"}`).status() }

// Returns Acme as its administrator sees it with their new token, and the staff's new client.
fn change_passwords(acme: TestFirm) -> (TestFirm, TestClient) {
  tokens = [acme.admin, log_in("acme")]
  expect change_password(acme.admin, "not the password", "a later password").status() == 403
  for client in tokens { expect client.get(acme.path).status() == 200 }

  changed = change_password(acme.admin, "acme password", "a later password")
  admin = as_user("acme").with_login(changed)
  expect changed.status() == 200 and admin.get(acme.path).status() == 200
  for _ in 0..2 {
    for client in tokens { expect client.get(acme.path).status() == 401 }
    expect try_password("acme", "acme password").status() == 401
    logged_in = try_password("acme", "a later password")
    expect logged_in.body.replace(logged_in.text_at("token"), changed.text_at("token"))
      == changed.body
    power_loss()
    start([])
  }

  earlier = staff()
  exchange =
    as_user("exchange").with_login(change_password(earlier, "exchange password", "a fresh secret"))
  expect add_feed(earlier) == 401 and add_feed(exchange) == 200
  expect try_password("exchange", "exchange password").status() == 401
  (TestFirm { ..acme, admin }, exchange)
}

test "a new password ends the old one, and all of the account's tokens" {
  with_acme(acme => _ = change_passwords(acme))
}

fn expect_exchange_shut_out() {
  for password in ["exchange password", "a fresh secret"] {
    expect try_password("exchange", password).status() == 401
  }
}

fn replace_staff(before: TestFirm) -> TestFirm {
  (acme, exchange) = change_passwords(before)
  id = try_password("exchange", "a fresh secret").text_at("id")
  expect exchange.put("{acme.path}/admins/{id}", "").status() == 204
  appointments = acme.get("/appointments")
  expect appointments.text_at("items.1.made_by") == id

  restart_with_staff("exchange2", "exchange2 password")
  expect exchange.get(acme.path).status() == 401 and add_feed(exchange) == 401
  expect_exchange_shut_out()
  successor = log_in("exchange2")
  expect add_feed(successor) == 200
  for reader in [successor, acme.admin] {
    expect reader.get("{acme.path}/appointments").body == appointments.body
  }

  acme
}

test "a new staff account shuts out the one before, whose appointments stay on record" {
  with_acme(acme => _ = replace_staff(acme))
}

test "a start that creates no staff account changes nobody's access" {
  set_time_limit(120s)
  with_acme(before => {
    acme = replace_staff(before)
    for (name, password) in [
      ("exchange", "exchange password"),
      ("acme", "acme password"),
      ("", ""),
    ] {
      restart_with_staff(name, password)
      expect add_feed(log_in("exchange2")) == 200 and add_feed(acme.admin) == 403
      expect_exchange_shut_out()
    }
  })
}

test "a leaked staff password stops working once there's a new staff account" {
  with_acme(acme => {
    thief = staff()
    restart_with_staff("exchange2", "exchange2 password")
    expect thief.get(acme.path).status() == 401
    expect_exchange_shut_out()
  })
}

test "a change of password needs a token, the old password, and a new one that could sign up" {
  with_acme(acme => {
    expect change_password(anonymous(), "acme password", "a later password").status() == 401
    expect change_password(acme.admin, "acme password", "short").status() == 400
    for half in [`{"new_password":"a later password"}`, `{"old_password":"acme password"}`] {
      expect acme.admin.post("/password", half).status() == 400
    }

    expect acme.get("").status() == 200 and try_password("acme", "acme password").status() == 200
  })
}

test "of two changes of password that race, one takes effect" {
  with_acme(acme => {
    (tokens, passwords) = ([acme.admin, log_in("acme")], ["the first choice", "the second choice"])
    replies = simulate(only: [], () => tasks.map_index(2, at => {
      change_password(tokens[at], "acme password", passwords[at])
    }))

    expect replies.count(reply => reply.status() == 200) == 1
    for at, reply in replies {
      expect tokens[at].get(acme.path).status() == 401
      expect (try_password("acme", passwords[at]).status() == 200) == (reply.status() == 200)
    }
  })
}

test "whatever fails, a start creates the new staff account and shuts out the old, or does neither" {
  set_time_limit(120s)
  with_acme(_ => {
    earlier = staff()
    simulate(() => start(["STAFF_NAME=exchange2", "STAFF_PASSWORD=exchange2 password"]))
    restart_with_staff("", "")
    is_created = try_password("exchange2", "exchange2 password").status() == 200
    expect add_feed(earlier) == if is_created { 401 } else { 200 }
  })
}
