import ./login { Handover }
import ./samples { day, grant, login_with, sample_rulebook, usage_in_march }

fn counted(logins: [Login]) -> Text {
  lines = usage_in_march(logins).count(sample_rulebook()).lines()
  lines.map(line => "{line.count} {line.kind} {line.product.sort_key().0}").join(", ")
}

test "a person with three logins is counted once" {
  login = login_with(:person("ann"), ["top"])
  expect counted([login, login, login]) == "1 person top"
  expect counted([login, login_with(:person("bo"), ["top"])]) == "2 person top"
}

test "logins that aren't linked to a person are each counted" {
  for (holder, kind) in [
    (Holder.unlinked, "person"),
    (:terminal, "terminal"),
    (:program, "program"),
  ] {
    login = login_with(holder, ["top", "depth"])
    expect counted([login, login]) == "2 {kind} depth"
  }
}

test "the rules apply across a person's logins, and not across people" {
  first = login_with(:person("ann"), ["top", "bonds"])
  expect counted([first, login_with(:person("ann"), ["depth", "swaps"])])
    == "1 person depth, 1 person rates"
  expect counted([first, login_with(:person("bo"), ["depth", "swaps"])])
    == "1 person bonds, 1 person depth, 1 person swaps, 1 person top"
}

test "an upgrade during the month is charged only as the detailed feed" {
  var login = login_with(:person("ann"), [])
  login.grants = [grant("top", "01-01", "03-10"), grant("depth", "03-11")]
  expect counted([login]) == "1 person depth"
}

test "a login that's lent and handed back counts each holder once" {
  var login = login_with(:person("ann"), ["top"])
  login.hand_over(Handover { first_day: day("03-10"), holder: :person("bo") })
  login.hand_over(Handover { first_day: day("03-20"), holder: :person("ann") })
  expect counted([login]) == "2 person top"
  expect usage_in_march([login]).by_user.all((_, accesses) => accesses.size == 1)
}
