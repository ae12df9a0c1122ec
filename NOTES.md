# Notes

## What must always hold
1. A person is counted once per feed per month, however many vendors supply it.
2. Every feed that someone may see in a month is charged, or is contained in one that is. A contained feed is never charged again, alone or in a bundle.
3. A closed declaration never changes, and nor do the rules that its month was counted under. Its adjustments bring it exactly to the corrected count.
4. A withdrawal that's shown as a saving really lowers the count, by the amount shown.
5. A withdrawal never takes away a day on or before the grant's `term_ends`, and never adds a day. A grant with no term ends on the day that was asked for, unless it already ends sooner.
6. Only a firm's administrators change its records, and every change of its administrators is in its list for good. No other firm sees either.
7. After a vendor's list is loaded, that vendor's logins have exactly the listed feeds in its month. No other vendor's login changes, and no access outside the list's period.
8. A load is saved whole or not at all, and does just what its preview would have shown at that moment. Its reply shows every last day and term of the grants that it takes days from.
9. No load links a new login to a reference that its list gives to two different names.
10. Once a new staff account is created, no earlier one can read or change anything.

## Other rules
These are the ones that SPEC.md and README.md don't give.

### Counting
- One service serves one exchange. Any vendor may supply any feed, and no feed or vendor is ever removed.
- Days and months are in UTC. One day's access is charged as the whole month, and an upgrade during a month is charged only as the detailed feed.
- In a month with no published rules, each feed is counted on its own. Once a firm has closed that month, it can't be given any.
- Published rules can be replaced, but not removed. So if mistaken rules for August are set back to June's, a later correction of June's has to be published for August too.
- A bundle isn't granted. A user who would be charged for all of its feeds is counted once for the bundle instead, so a feed that's inside a more detailed one of theirs can't help to make it up.
- The order in which bundles apply doesn't always give the lowest count. With bundles a+b, c+a and b+d in that order, a user of all four feeds counts 3.
- Each login of a shared terminal or a program is one user, on lines apart from people's.
- A login that changes holder during a month counts for each holder, including the days when it was unlinked. So linking Ann's login from the 16th counts two people that month. To avoid that, link it without a `first_day`.

### People and logins
- A person's reference is unique in their firm, and a login's name at its firm and vendor, ignoring case. Neither is ever deleted. Merge two people by relinking their logins.
- A second change of holder on the same day replaces the first. It stays a change even if it names the holder before it, so a later link from the start stops on that day. Remove a mistaken one instead, which is a correction like any other.
- A person or a login that an earlier release saved with a control or format character stays usable, and can be named in a list, though editing such a person needs a clean reference. Its clean spelling counts as another one, and can be entered beside it.
- A search for a person or a login that gives an empty text, or an unknown vendor, finds nothing.

### Closed months
- If a month's grants, holders or rules change while it's being counted, its close gets 409 `changed` and can be sent again.
- A correction adjusts each closed month whose lines it changes, at once and under that month's rules. Adjustments stay with their own month, and aren't carried into a later declaration.
- Lines of adjustments that were saved before there was a quota on them don't count toward it.

### Minimum terms
- A grant's `term_ends` may be any day, even one outside its own. A term grants nothing by itself, and doesn't end the grant.
- A withdrawal whose `last_day` is before the grant's first day gets 400, whatever its term.
- Each part of a grant that a list shortens or splits keeps its `term_ends`, and a grant that a list adds has none.

### Savings and what-ifs
- They're only for months that haven't begun, and go by the total count, as there are no prices. Each saving is worked out alone, so two may not add up, and a what-if gives their combined effect.
- Savings are sought a user and a product at a time: each charged feed at all of the user's vendors, and then the whole product with the feeds that would be charged in its place. A feed that a term keeps for the user in that month is left out, at all of their vendors. Other sets of grants may also lower the count, as when dropping two detailed feeds leaves a bundle, and only a what-if shows those.
- A withdrawn grant is taken to keep its days up to `term_ends`, even if it hasn't started, since deleting it is meant for mistakes. So it still counts for whoever holds the login on one of those days of the month, and not for someone who only takes it over afterwards. A what-if may name a grant that its term keeps all month, which then changes nothing.
- The pages of `access` and `savings` never split a user, so they can run over their `limit`. A page also ends once its users have 10,000 grants, so follow `next` until it's null.

### Vendors' lists
- A list may be for any month that has begun, even one before the firm's first. If there's no later list from that vendor, its period has no end.
- Names and references match ignoring case, and an accented letter is the same whether it's typed as one character or two.
- An unknown login is added with its listed holder from the start, or unlinked. If that holder's reference is unknown, the person is added as the first entry with that reference gives them. A saved person never changes.
- A person whom only existing logins name isn't added, and those logins are shown as mismatches. An entry with no holder is never a mismatch.
- For each of the vendor's logins, listed or not, a listed feed that it has on any day of the month is left alone. Any other listed feed is granted from the month's first day to the period's end, or to the day before the login's next grant of it if that's sooner.
- A grant of an unlisted feed that covers any day of the month loses all its days in the period. If that splits it, the earlier part keeps its id. Grants that begin after the month are left alone. A last day that an earlier list gave a grant counts for `cut` like any other.
- A load makes at most one adjustment for each login and closed month. Two of them may cancel out, as when a feed moves between logins, and `adjusted` leaves out a month where they all do.
- A list gets 400 for a login that's listed twice, an unknown feed, or a control or format character in a name or a reference that it would add. A name or a reference that's empty, too long or has a space at either end always gets 400. A repeated feed counts once, and an empty list is valid.
- A reference with two names gets 400 `two_names` if the list would add a login for it, even if the person is already known. The `field` names the earliest entry whose name differs from the list's first for such a reference.
- The quotas apply to what a load leaves, so a firm with all 500,000 grants can load a list that deletes as many as it adds.
- Every load is recorded, even one that changes nothing. A list can be loaded again, but not removed, so one that was loaded under the wrong month still ends the period of the list before it.

### Accounts and administrators
- Anyone may sign up, but sees no firm until they're appointed. Staff can read all of every firm's records.
- A firm's last administrator can be dismissed, and staff then appoint another.
- A firm's appointments begin with its first administrator, or empty if the firm is older than that list. A request that changes nothing adds nothing. `by_staff` is true whenever the account that acted is staff, even if it's also one of the firm's administrators.
- A staff account that's shut out gets 401 at `/login`, as for a wrong password. Nobody can take its name. It's still shown among the `admins` of any firm that it was appointed to, until it's dismissed.
- `POST /password` answers five wrong old passwords in a row at once, and five more after a wait of 1.5 seconds each, all with 403. After that it allows one try every 30 seconds, and the others get 429, even with the right password. The caller's tokens still work.
