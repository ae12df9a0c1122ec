import ./samples { day, grant, login_with, march, with_term }

const may = YearMonth { year: 2027, month: 5 }

// The grants after a list for March. New ones have the id "new".
fn after_list(grants: [Grant], listed: [Code], next: YearMonth? = none) -> List<Grant> {
  var login = login_with(:terminal, [])
  login.grants = grants
  Period { month: march, next }.apply(edit login, Set.of(listed), () => "new")
  login.grants
}

fn new_grant(feed: Code, first_day: Str, last_day: Str? = none) -> Grant {
  Grant { ..grant(feed, first_day, last_day), id: "new" }
}

test "a listed feed is left alone if the login has it on any day of the month" {
  held = each(grant("top"), grant("top", "01-01", "03-01"), grant("top", "03-31", "03-31"))
  expect after_list([held], ["top"], each(none, some(may))) == [held]
}

test "any other listed feed is granted until the period ends" {
  ended = grant("top", "01-01", "02-28")
  expect after_list([ended], ["top"]) == [ended, new_grant("top", "03-01")]
  expect after_list([], ["top", "top"], may) == [new_grant("top", "03-01", "04-30")]
}

test "a new grant stops short of the login's next one of that feed" {
  later: List<Grant> = [grant("top", "06-01"), grant("top", "05-11"), grant("depth", "04-01")]
  expect after_list(later, ["top"]) == later + [new_grant("top", "03-01", "05-10")]
  expect after_list(later, ["top"], may) == later + [new_grant("top", "03-01", "04-30")]
}

test "an unlisted feed's grant is shortened, deleted or split" {
  before = grant("top", "01-01", "02-28")
  expect after_list([grant("top")], []) == [before]
  expect after_list([grant("top", "01-01", "04-30")], [], may) == [before]
  expect after_list([grant("top", "03-31")], [], may) == [grant("top", "05-01")]
  expect after_list([grant("top", "03-01"), grant("top", "03-10", "03-11")], []) == []
  expect after_list([grant("top", "01-01", "05-01")], [], may)
    == [before, new_grant("top", "05-01", "05-01")]
}

test "a term doesn't stop a list, and stays with each part of its grant" {
  held = with_term(grant("top"), "12-31")
  before = Grant { ..held, last_day: day("02-28") }
  expect after_list([held], ["depth"]) == [before, new_grant("depth", "03-01")]
  expect after_list([held], [], may) == [before, with_term(new_grant("top", "05-01"), "12-31")]
  expect after_list([with_term(grant("top", "03-01"), "12-31")], []) == []
  expect after_list([before], ["top"]) == [before, new_grant("top", "03-01")]
}

test "grants outside the month are left alone, even in the period" {
  grants = [grant("top", "01-01", "02-28"), grant("top", "04-01")]
  expect after_list(grants, [], each(none, some(may))) == grants
}

test "a list works at either end of the calendar" {
  (first, last) = (YearMonth { year: 0, month: 1 }, YearMonth { year: 9999, month: 12 })
  always = Grant { id: "top", feed: "top", first_day: first.first_day(), last_day: last.last_day() }
  var login = login_with(:terminal, [])
  login.grants = [always]
  Period { month: first, next: last }.apply(edit login, Set(), () => "new")
  expect login.grants == [Grant { ..always, first_day: last.first_day() }]
}
