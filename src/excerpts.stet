// Reading a month a few users at a time, so that a page of a list doesn't cost as much as the firm.
part of state

// Part of a month's usage. It has all the access of the users who have been `gathered`, and some of
// other people's.
pub type Excerpt {
  pub readonly usage: Usage,
  gathered: Set<User> = Set(),
  logins: Set<Text> = Set(),
}

pub fn Excerpt.new(month: YearMonth) -> Excerpt { Excerpt { usage: Usage(month) } }

pub fn State.gather(self, viewer: Viewer, edit excerpt: Excerpt, user: User) {
  if not excerpt.gathered.add(user) { return }
  logins: List<Text> = match user {
    :person(person) => @logins_of(viewer, person)
    :unlinked(login) | :terminal(login) | :program(login) => [login]
  }

  for id in logins {
    if not excerpt.logins.add(id) { continue }
    login = @logins.get((viewer.firm, id)) else panic("a login is never removed")
    excerpt.usage.add_login(id, login)
  }
}

// Whoever holds one of these logins on a day of the month.
pub fn State.users_of(self, viewer: Viewer, logins: Set<Text>, month: YearMonth) -> List<User> {
  var users = Set<User>()
  for id in logins {
    holders = @logins.read((viewer.firm, id), login => login.holders_in(month).list())
      else panic("a login is never removed")
    for holder in holders { users.add(user_for(id, holder)) }
  }

  users.keys()
}

// Visits the users whose sort key is `from` or later, in that order, until `visit` returns false.
// Some of them may have no access in the month.
pub fn State.scan_users(
  self,
  viewer: Viewer,
  month: YearMonth,
  from: Str,
  visit: fn(User) -> Bool,
) {
  if first_id(from, :person("")) is some(id) {
    for row in @people.all().under(viewer.firm).from((viewer.firm, id)) {
      if not visit(:person(row.key().1)) { return }
    }
  }

  for holder in [Holder.program, :terminal, :unlinked] {
    id = first_id(from, user_for("", holder)) else continue
    for row in @logins.all().under(viewer.firm).from((viewer.firm, id)) {
      if not row.read(login => login.holders_in(month).has(holder)) { continue }
      if not visit(user_for(row.key().1, holder)) { return }
    }
  }
}

// Where the users of one kind begin, from this sort key on. `blank` is of that kind, with no id.
// It's none if they all come before the key.
fn first_id(from: Str, blank: User) -> Text? {
  prefix = blank.sort_key()
  if from < prefix { "" } else { try from.strip_prefix(prefix) }
}
