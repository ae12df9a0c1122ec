// Random starts and changes of password, against a plain list of who should have which access.
import json
import random { Rng }
import server/saved_state
import server/scenarios { anonymous, as_user, power_loss, Reply, start, TestClient }
import ./clients
import ./main as service
import ./model { pick }
import ./state { staff_role }

with scenarios

// With EARLIER set, this adds a staff account as earlier releases did, which left the others alone.
// So data can have several.
fn main() -> u8 {
  if Env.get("EARLIER") == "yes" {
    with saved_state.Store = database.open() {
      members.add_admin_from_env("STAFF_NAME", "STAFF_PASSWORD", database, role: staff_role)
    }
  }

  service.main()
}

type Standing = ordinary | staff | shut_out

// The last of the `passwords` is the right one. `ended` and `current` have the account's tokens.
data Account {
  standing: Standing,
  passwords: List<Text>,
  ended: List<TestClient> = [],
  current: List<TestClient> = [],
}

fn Account.password(self) -> Text { @passwords[@passwords.size - 1] }

fn Account.end_tokens(edit self) { @ended.append(replace(edit @current, [])) }

fn send(path: Str, name: Str, password: Str) -> Reply {
  anonymous().post(path, json.object().put("name", name).put("password", password).finish())
}

fn take_step(edit accounts: Map<Text, Account>, edit rng: Rng, password: Str) {
  name = pick<Text>(edit rng, ["ann", "bob", "cyd", "dee", "eve"])
  match rng.below(4) {
    0 | 1 => {
      is_earlier = rng.below(3) == 0
      power_loss()
      start([
        "STAFF_NAME={pick<Text>(edit rng, [name, name.upper_ascii()])}",
        "STAFF_PASSWORD={password}",
        "EARLIER={if is_earlier { "yes" } else { "no" }}",
      ])

      if accounts.has(name) { return }
      for _, edit account in accounts {
        if account.standing == :staff and not is_earlier {
          account.standing = :shut_out
          account.end_tokens()
        }
      }

      accounts[name] = Account { standing: :staff, passwords: [password] }
    }
    2 => {
      expect send("/join", name, password).status() == if accounts.has(name) { 409 } else { 200 }
      _ = accounts.get_or_insert(name, Account { standing: :ordinary, passwords: [password] })
    }
    else => {
      edit account = accounts.get(name) else return
      client = account.current.last() else return
      reply = clients.change_password(client, account.password(), password)
      expect reply.status() == 200
      account.end_tokens()
      account.current.push(as_user(name).with_login(reply))
      account.passwords.push(password)
    }
  }
}

fn Account.expect_access(edit self, name: Str) {
  for wrong in @passwords[..@passwords.size - 1].last_items(1) {
    expect send("/login", name, wrong).status() == 401
  }

  reply = send("/login", name, @password())
  expect reply.status() == if @standing == :shut_out { 401 } else { 200 }
  if @standing != :shut_out { @current.push(as_user(name).with_login(reply)) }
  for client in @ended { expect client.get("/firms").status() == 401 }
  for client in @current {
    expect client.put("/feeds/top", `{"name":"A name"}`).status()
      == if @standing == :staff { 200 } else { 403 }
  }
}

test "only the newest staff account and each account's latest password give any access" (
  seed: u64,
) {
  set_time_limit(5m)
  scenarios.run(main, () => {
    var rng = random.new(seed), accounts = Map<Text, Account>()
    for step in 0..8 {
      take_step(edit accounts, edit rng, "password number {step}")
      for name, edit account in accounts { account.expect_access(name) }
    }
  })
}
