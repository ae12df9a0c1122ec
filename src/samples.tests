// Short ways to write dates, logins and rules in tests.
import json
import time { Date, YearMonth }
import ./login { Grant, Holder, Login }
import ./names { Code }
import ./rulebook { Rulebook, WrittenRules }
import ./usage { Usage }

pub const march = YearMonth { year: 2027, month: 3 }

// Reads a day of 2027, such as "03-15".
pub fn day(text: Str) -> Date { Date.parse("2027-{text}") else panic("that isn't a day") }

pub fn grant(feed: Code, first_day: Str = "01-01", last_day: Str? = none) -> Grant {
  Grant { id: "{feed}", feed, first_day: day(first_day), last_day: last_day.map(text => day(text)) }
}

pub fn with_term(take grant: Grant, term_ends: Str) -> Grant {
  Grant { ..grant, term_ends: day(term_ends) }
}

// Each feed is granted from January on, and the grant's id is the feed's code.
pub fn login_with(holder: Holder, feeds: [Code]) -> Login {
  var login = Login("wire", "a login", holder)
  login.grants = feeds.map(feed => grant(feed))
  login
}

// Depth contains top, and bonds and swaps are a bundle.
pub const sample_rules =
  `{"contains":{"depth":["top"]},"bundles":[{"code":"rates","feeds":["bonds","swaps"]}]}`

pub fn sample_rulebook() -> Rulebook { Rulebook(json.decode<WrittenRules>(sample_rules)) }

// The logins' ids are their positions.
pub fn usage_in_march(logins: [Login]) -> Usage {
  var usage = Usage(march)
  for at, login in logins { usage.add_login("{at}", login) }
  usage
}
