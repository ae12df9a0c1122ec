import ./samples { day, grant, login_with, march, with_term }

test "a grant counts in a month if it covers any of its days" {
  login = login_with(:terminal, [])
  expect login.holders_of(grant("top", "01-01", "02-28"), march) == []
  expect login.holders_of(grant("top", "01-01", "03-01"), march) == [:terminal]
  expect login.holders_of(grant("top", "03-31"), march) == [:terminal]
  expect login.holders_of(grant("top", "04-01"), march) == []
}

test "a grant is used by those who hold the login while it runs" {
  var login = login_with(:person("ann"), [])
  login.hand_over(Handover { first_day: day("04-01"), holder: :program })
  login.hand_over(Handover { first_day: day("03-10"), holder: :person("bo") })
  expect login.holders_of(grant("top"), march) == [:person("ann"), :person("bo")]
  expect login.holders_of(grant("top", "03-01", "03-09"), march) == [:person("ann")]
  expect login.holders_of(grant("top", "03-10"), march) == [:person("bo")]
  expect login.people() == Set.of<Text>(["ann", "bo"])
}

test "a second handover on one day corrects the first" {
  var login = login_with(:unlinked, [])
  login.hand_over(Handover { first_day: day("03-01"), holder: :person("ann") })
  login.hand_over(Handover { first_day: day("03-01"), holder: :person("bo") })
  expect login.holders_of(grant("top"), march) == [:person("bo")]
  expect login.people() == Set.of<Text>(["bo"])
}

fn last_day_after(take held: Grant, asked: Str) -> Date? {
  held.withdraw(day(asked))
  held.last_day
}

test "a withdrawal waits for the term to end, and never lengthens a grant" {
  open = with_term(grant("top"), "03-15")
  expect last_day_after(open, each("01-01", "03-14", "03-15")) == day("03-15")
  expect last_day_after(open, "03-16") == day("03-16")

  ended = with_term(grant("top", "01-01", "02-28"), "03-15")
  expect last_day_after(ended, each("01-01", "02-28", "03-15", "04-01")) == day("02-28")
  expect last_day_after(with_term(grant("top", "03-10"), "03-09"), "03-10") == day("03-10")
}
