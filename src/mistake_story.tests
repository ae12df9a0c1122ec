// One story of Acme and some mistaken lists. Each test goes on from the one before, by playing the
// earlier chapters again.
import json
import server/scenarios
import ./scenes { with_acme }
import ./clients { entry, id_in, person, TestFirm }

with scenarios

fn strangers() -> List<Text> {
  [
    entry("u0", ["bonds"], person("N/A", "Di Fox")),
    entry("u1", ["bonds"], person("n/a", "Bob Roy")),
  ]
}

fn TestFirm.expect_two_names(self, list: Str, entries: [Text], field: Str) {
  for reply in [@preview(list, entries), @load(list, entries)] {
    expect reply.status() == 400 and reply.text_at("field") == field
  }
}

fn list_a_placeholder(acme: TestFirm) {
  acme.expect_two_names("wire/2026-09", strangers(), "logins[1].holder.name")
  for rest in ["/people", "/logins", "/lists"] { expect acme.get(rest).int_at("items.size") == 0 }

  expect acme.load("wire/2026-09", [entry("u0", ["bonds"]), entry("u1", ["bonds"])]).status() == 200
  expect acme.totals(["2026-09"]) == [2]
}

test "a list that gives new logins one reference under two names is refused" {
  with_acme(acme => list_a_placeholder(acme))
}

fn list_it_again(acme: TestFirm) {
  list_a_placeholder(acme)
  october = strangers() + [
    entry("ann", ["top"], person("E7", "Ann Lee")),
    entry("ann2", ["top"], person("e7", "ANN LEE")),
  ]
  reply = acme.load("wire/2026-10", october)
  expect reply.int_at("new_logins") == 2 and reply.int_at("new_people") == 1
  expect reply.json_at("mismatches") == `["u0","u1"]` and acme.totals(["2026-10"]) == [3]

  longer = october + [entry("u2", ["bonds"], person("N/A", "Di Fox"))]
  acme.expect_two_names("wire/2026-10", longer, "logins[1].holder.name")

  expect acme.load("tape/2026-10", [entry("alee", ["top"], person("E7", "A. Lee"))]).status() == 200
  expect acme.totals(["2026-10"]) == [3]
}

test "names only have to agree within one list, and for a reference that gets a new login" {
  with_acme(acme => list_it_again(acme))
}

test "a list shows the last days and terms that it cuts, and a corrected one doesn't restore them" {
  with_acme(acme => {
    list_it_again(acme)
    cy = acme.add_login("tape", "cy", acme.add_person("Cy"))
    top = acme.grant(cy, "top", "2026-10-01", term_ends: "2027-08-31")
    bonds = acme.grant(cy, "bonds", "2026-11-01", "2026-11-20")
    for reply in [acme.preview("tape/2026-11", []), acme.load("tape/2026-11", [])] {
      expect reply.json_at("withdrawn")
        == `[{"name":"alee","feed":"top"},{"name":"cy","feed":"bonds"},{"name":"cy","feed":"top"}]`
      expect reply.json_at("cut")
        == `[{"name":"cy","id":`
          + json.quote(id_in(bonds))
          + `,"feed":"bonds","first_day":"2026-11-01","last_day":"2026-11-20","term_ends":null},`
          + `{"name":"cy","id":`
          + json.quote(id_in(top))
          + `,"feed":"top","first_day":"2026-10-01","last_day":null,"term_ends":"2027-08-31"}]`
    }

    corrected = acme.load("tape/2026-11", [entry("cy", ["top", "bonds"])])
    expect corrected.json_at("granted")
      == `[{"name":"cy","feed":"bonds"},{"name":"cy","feed":"top"}]`
    expect corrected.json_at("cut") == "[]"
    login = acme.admin.get(cy)
    expect login.int_at("grants.size") == 3
    for added in ["grants.1", "grants.2"] {
      expect login.text_at("{added}.first_day") == "2026-11-01"
      expect login.json_at("{added}.last_day") == "null"
        and login.json_at("{added}.term_ends") == "null"
    }
  })
}
