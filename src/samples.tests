// Short ways to write dates, grants and logins in tests.
import time { Date, YearMonth }
import ./login { Grant, Holder, Login }
import ./names { Code }

pub const march = YearMonth { year: 2027, month: 3 }

// Reads a day of 2027, such as "03-15".
pub fn day(text: Str) -> Date { Date.parse("2027-{text}") else panic("that isn't a day") }

pub fn grant(feed: Code, first_day: Str = "01-01", last_day: Str? = none) -> Grant {
  Grant { id: "{feed}", feed, first_day: day(first_day), last_day: last_day.map(text => day(text)) }
}

// Each feed is granted from January on, and the grant's id is the feed's code.
pub fn login_with(holder: Holder, feeds: [Code]) -> Login {
  var login = Login("wire", "a login", holder)
  login.grants = feeds.map(feed => grant(feed))
  login
}
