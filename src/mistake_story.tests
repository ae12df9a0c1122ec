// One story of Acme and some mistaken lists. Each test goes on from the one before, by playing the
// earlier chapters again.
import server/scenarios
import ./acme { with_acme }
import ./clients { entry, person, TestFirm }

with scenarios

fn strangers() -> List<Text> {
  [
    entry("u0", ["bonds"], person("N/A", "Di Fox")),
    entry("u1", ["bonds"], person("n/a", "Bob Roy")),
  ]
}

fn TestFirm.expect_two_names(self, list: Str, entries: [Text], field: Str) {
  for reply in [@preview(list, entries), @load(list, entries)] {
    expect reply.status() == 400 and reply.text_at("field") == field
  }
}

fn list_a_placeholder(acme: TestFirm) {
  acme.expect_two_names("wire/2026-09", strangers(), "logins[1].holder.name")
  for rest in ["/people", "/logins", "/lists"] { expect acme.get(rest).int_at("items.size") == 0 }

  expect acme.load("wire/2026-09", [entry("u0", ["bonds"]), entry("u1", ["bonds"])]).status() == 200
  expect acme.totals(["2026-09"]) == [2]
}

test "a list that gives new logins one reference under two names is refused" {
  with_acme(acme => list_a_placeholder(acme))
}

fn list_it_again(acme: TestFirm) {
  list_a_placeholder(acme)
  october = strangers() + [
    entry("ann", ["top"], person("E7", "Ann Lee")),
    entry("ann2", ["top"], person("e7", "ANN LEE")),
  ]
  reply = acme.load("wire/2026-10", october)
  expect reply.int_at("new_logins") == 2 and reply.int_at("new_people") == 1
  expect reply.json_at("mismatches") == `["u0","u1"]` and acme.totals(["2026-10"]) == [3]

  longer = october + [entry("u2", ["bonds"], person("N/A", "Di Fox"))]
  acme.expect_two_names("wire/2026-10", longer, "logins[1].holder.name")

  expect acme.load("tape/2026-10", [entry("alee", ["top"], person("E7", "A. Lee"))]).status() == 200
  expect acme.totals(["2026-10"]) == [3]
}

test "names only have to agree within one list, and for a reference that gets a new login" {
  with_acme(acme => list_it_again(acme))
}
