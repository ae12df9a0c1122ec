// What the server does in corners that may surprise a user. README.md or NOTES.md gives each one.
import json
import server/scenarios { anonymous }
import ./clients { entry, id_in, lines, person, restart_with_staff, staff, try_password }
import ./scenes { Catalog, with_acme }

with scenarios

const no_rules = Catalog { feeds: ["top", "bonds", "a", "b", "c", "d"], vendors: ["wire", "tape"] }

// Rules with these bundles, each of the two feeds in its code.
fn bundles_of_two(codes: [Text]) -> Text {
  bundles = codes.map(code => {
    feeds: List<Text> = [code[..1], code[1..]]
    json.object().put("code", code).put("feeds", feeds).finish()
  })

  `{"bundles":[` + bundles.join(",") + "]}"
}

test "of overlapping bundles the first that's listed applies, even if another would count less" {
  with_acme(no_rules, acme => {
    expect staff().put("/rules/2026-09", bundles_of_two(["ab", "ca", "bd"])).status() == 200
    expect staff().put("/rules/2026-10", bundles_of_two(["ca", "ab", "bd"])).status() == 200
    login = acme.add_login("wire", "ann", acme.add_person("E7"))
    for feed in ["a", "b", "c", "d"] { _ = acme.grant(login, feed, "2026-09-01") }

    expect acme.totals(["2026-09", "2026-10"]) == [3, 2]
    expect lines(acme.get("/months/2026-09").body)
      == ["1 person bundle ab", "1 person feed c", "1 person feed d"]
    expect lines(acme.get("/months/2026-10").body) == ["1 person bundle bd", "1 person bundle ca"]
  })
}

test "a listed feed still lapses if its grant ends in that month" {
  with_acme(no_rules, acme => {
    _ = acme.grant(acme.add_login("wire", "ann", :unlinked), "top", "2026-09-01", "2026-09-10")
    reply = acme.load("wire/2026-09", [entry("ann", ["top"])])
    for field in ["granted", "withdrawn", "cut"] { expect reply.json_at(field) == "[]" }
    expect acme.totals(["2026-09", "2026-10"]) == [1, 0]
  })
}

test "a last day that an earlier list gave is shown as cut, like any other" {
  with_acme(no_rules, acme => {
    expect acme.load("wire/2026-11", []).status() == 200
    expect acme.load("wire/2026-09", [entry("ann", ["top"])]).status() == 200
    id = id_in(acme.first_grant("wire", "ann"))
    expect acme.load("wire/2026-10", []).json_at("cut")
      == `[{"name":"ann","id":`
        + json.quote(id)
        + `,"feed":"top","first_day":"2026-09-01","last_day":"2026-10-31","term_ends":null}]`
    expect acme.totals(["2026-09", "2026-10", "2026-11"]) == [1, 0, 0]
  })
}

test "a list from before the firm's first month adjusts the closed months in its period" {
  with_acme(no_rules, acme => {
    expect acme.close("2026-09").status() == 201
    reply = acme.load("wire/2026-08", [entry("ann", ["top"])])
    change = `{"total":1,"lines":[{"product":{"feed":"top"},"kind":"person","count":1}]}`
    expect reply.json_at("change") == change
    expect reply.json_at("adjusted") == `[{"month":"2026-09","change":` + change + "}]"
    expect acme.get("/declarations/2026-08").status() == 404
  })
}

test "an accent may be typed either way, and a reference that was changed adds a second person" {
  with_acme(no_rules, acme => {
    z1 = entry("z1", ["top"], person("E7", "Zo\u{eb}"))
    combined = acme.load("wire/2026-09", [z1, entry("z2", ["top"], person("E7", "Zoe\u{308}"))])
    expect combined.int_at("new_people") == 1 and acme.totals(["2026-09"]) == [1]
    plain = acme.load("tape/2026-09", [z1, entry("z2", ["top"], person("E7", "Zoe"))])
    expect plain.status() == 400 and plain.text_at("error") == "two_names"

    zoe = "{acme.path}/people/{acme.get("/people").text_at("items.0.id")}"
    expect acme.admin.put(zoe, person("E70", "Zo\u{eb}")).status() == 200
    expect acme.load("tape/2026-09", [z1]).int_at("new_people") == 1
    expect acme.totals(["2026-09"]) == [2]
  })
}

test "a saving can name a grant that starts in its month, which has to be deleted" {
  with_acme(no_rules, acme => {
    grant = acme.grant(acme.add_login("wire", "ann", acme.add_person("E7")), "top", "2099-03-01")
    savings = acme.get("/months/2099-03/savings")
    expect savings.int_at("items.size") == 1 and savings.int_at("items.0.change.total") == -1

    refusal = acme.withdraw(grant, "2099-02-28")
    expect refusal.status() == 400 and refusal.text_at("error") == "ends_before_start"
    expect acme.admin.delete(grant).status() == 204 and acme.totals(["2099-03"]) == [0]
  })
}

test "a staff account that's shut out keeps its name, and its place in a firm until it's dismissed" {
  with_acme(no_rules, acme => {
    id = try_password("exchange", "exchange password").text_at("id")
    expect staff().put("{acme.path}/admins/{id}", "").status() == 204
    restart_with_staff("exchange2", "exchange2 password")

    expect acme.get("").json_at("admins").contains(id)
    expect anonymous().post("/join", "name=exchange&password=another+password", :form).status()
      == 409
    expect acme.admin.delete("{acme.path}/admins/{id}").status() == 204
    expect not acme.get("").json_at("admins").contains(id)
  })
}
