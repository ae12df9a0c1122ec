# Notes

## What must always hold
1. A person is counted once per feed per month, however many vendors supply it.
2. A feed contained in one already charged is never charged again, alone or in a bundle.
3. Every feed that someone may see in a month is charged, or is contained in one that is.
4. A closed declaration never changes, and nor do the rules that its month was counted under.
5. A declaration's adjustments bring it exactly to the corrected count, also after a change of holder is removed.
6. A withdrawal that's shown as a saving really lowers the count, by the amount shown.
7. Only a firm's administrators change its records, and no other firm sees them.
8. Every change of a firm's administrators is in its list for good, and no other firm sees it.
9. After a vendor's list is loaded, that vendor's logins have exactly the listed feeds in its month. No other vendor's login changes, and no access outside the list's period.
10. A load is saved whole or not at all, and does just what its preview would have shown at that moment.
11. A withdrawal never takes away a day on or before the grant's `term_ends`, and never adds a day. A grant with no term ends on the day that was asked for, unless it already ends sooner.
12. No load links a new login to a reference that its list gives to two different names.
13. Once a new staff account is created, no earlier one can read or change anything.
14. A load's reply shows every last day and term of the grants that it takes days from.

## Other rules
- One service serves one exchange. Any vendor may supply any feed, and no feed or vendor is ever removed.
- Days and months are in UTC. One day's access is charged as the whole month, and an upgrade during a month is charged only as the detailed feed.
- In a month with no published rules, each feed is counted on its own.
- The exchange can't correct its rules for a month that any firm has closed, even if that month had none. Rules get 409 `closed` if such a month would come under them: their own, or a later one before the next published rules. Rules for any other month are accepted, however early.
- Published rules can be replaced, but not removed. So if mistaken rules for August are set back to June's, a later correction of June's has to be published for August too.
- A bundle is a counting rule, and isn't granted: a user who would be charged for all of its feeds is counted once for the bundle instead.
- Of two overlapping bundles, the one with more feeds applies, and then the one that the rules list first. That isn't always the lowest count: with bundles a+b, c+a and b+d in that order, a user of all four feeds counts 3.
- Containment comes before bundles. A feed that's inside a more detailed one of the user's can't help to make up a bundle.
- An unlinked login counts as a person of its own.
- Each login of a shared terminal or a program is one user, on lines apart from people's. Two of them are never merged, even if they're on one machine.
- A login that changes holder during a month counts for each holder, including the days when it was unlinked. So linking Ann's login from the 16th counts two people that month. To avoid that, link it without a `first_day`.
- A second change of holder on the same day replaces the first. It stays a change even if it names the holder before it, so a later link from the start stops on that day. Remove a mistaken one instead, which is a correction like any other.
- A person's reference is unique in their firm, and a login's name at its firm and vendor, ignoring case. Neither is ever deleted. Merge two people by relinking their logins.
- Only Unicode's Cc and Cf are refused in a reference or a login's name. Other invisible characters, such as a variation selector (U+FE0F) or a Hangul filler (U+3164), are allowed, and make it a different one.
- A person or a login that was saved with a control or format character stays usable, though editing such a person needs a clean reference. Its clean spelling still counts as another one, and can be entered beside it.
- A withdrawal whose `last_day` is before the grant's first day gets 400, whatever its term. Such a grant is deleted instead.
- Months close in order from the firm's first, which can't be changed. If the month's grants, holders or rules change while it's being counted, the close gets 409 `changed` and can be sent again.
- A correction adjusts each closed month whose lines it changes, at once and under that month's rules. Adjustments stay with their own month, and aren't carried into a later declaration.
- A correction to one login that needs over a second of recounting, such as one across decades of closed months under rules where hundreds of feeds contain each other, gets 422 and saves nothing. It has to be made a period at a time.
- Savings and what-ifs are only for months that haven't begun, and go by the total count, as there are no prices. Each saving is worked out alone, so two may not add up, and a what-if gives their combined effect.
- Savings are sought a user and a product at a time: each charged feed at all of the user's vendors, and then the whole product with the feeds that would be charged in its place. Other sets of grants may also lower the count, as when dropping two detailed feeds leaves a bundle, and only a what-if shows those.
- The pages of `access` and `savings` never split a user, so they can run over their `limit`. A page of `savings` also ends once its users have 10,000 grants, so follow `next` until it's null.
- Anyone may sign up, but sees no firm until they're appointed. A firm's last administrator can be dismissed, and staff then appoint another.
- Staff can read all of a firm's records. They can appoint its administrators, even themselves, and can then change its records and close its months.
- A staff account that's shut out gets 401 at `/login`, as for a wrong password. Nobody can take its name. It's still shown among the `admins` of any firm that it was appointed to, until it's dismissed.
- An upgrade shuts out no staff account. Several that an earlier release left all stay staff, until a start creates a new one.
- `POST /password` answers five wrong old passwords in a row at once, and five more after a wait of 1.5 seconds each, all with 403. After that it allows one try every 30 seconds, and the others get 429, even with the right password. The caller's tokens still work.
- A firm's appointments list each appointment and dismissal, beginning with its first administrator. A request that changes nothing adds nothing. A firm that's older than the list starts with an empty one.
- `by_staff` is true whenever the account that acted is staff, even if it's also one of the firm's administrators.
- Once a firm has 10,000 appointments and dismissals, its administrators get 409 `quota` for more. Staff can still make them, within the quota of administrators.
- A request's body may be 64 KiB, which limits a month's rules. A vendor's list may be 8 MiB, and a what-if 24 MB. A longer one gets 413.
- Quotas, which get 409 `quota`: 500 feeds and 500 vendors; for a firm, 100 administrators, 100,000 people, 300,000 logins, 500,000 grants, lists for 10,000 pairs of vendor and month, and a million adjustments with 5 million lines between them; for a login, 1,000 grants and 500 changes of holder; for a person, 100 logins. Ended ones count too. Lines that were saved before there was a quota on them don't.
- A firm that uses up its adjustments can never correct a closed month again. Nothing limits all firms together, or a firm's changes of holder in all, so the operator has to watch the server's memory.

### Minimum terms
- A grant's `term_ends` may be any day, even one outside its own. A term grants nothing by itself, and doesn't end the grant.
- A withdrawal whose `last_day` is before `term_ends` ends the grant on `term_ends` instead. A grant that already ends sooner stays as it is.
- A term doesn't stop a correction, a deletion or a vendor's list. A correction that leaves out `term_ends` removes it.
- Each part of a grant that a list shortens or splits keeps its `term_ends`, and a grant that a list adds has none.
- Savings and what-ifs allow for terms: a withdrawn grant keeps its days up to `term_ends`. So it still counts for whoever holds the login on one of those days of the month, and not for someone who only takes it over afterwards. A what-if may name a grant that its term keeps all month, which then changes nothing.
- They assume that a grant with a term can't be called off before it starts, so it keeps the days of its term too. It can still be deleted, but that's meant for mistakes.
- A user's savings leave out each feed that a term keeps for them in that month, at all of their vendors.

### Vendors' lists
- A list is everything that a vendor supplied in a month that has begun. Its *period* runs from that month's first day until the next month for which the firm has loaded that vendor's list, or without end.
- Names and references match ignoring case. An unknown login is added with its listed holder from the start, or unlinked. If that holder's reference is unknown, the person is added as the first entry with that reference gives them. Existing people, and existing logins' holders, never change.
- A list gets 400 `two_names` if it gives one reference two names that differ by more than case, and would add a login for that reference, even if the person is already known. Its `field` names the earliest entry whose name differs from the list's first for such a reference. An accented letter is the same whether it's typed as one character or two.
- A list adds no person whom only existing logins name. Those logins are shown as mismatches.
- For each of the vendor's logins, listed or not, a listed feed that it has on any day of the month is left alone. Any other listed feed is granted from the month's first day to the period's end, or to the day before the login's next grant of it if that's sooner.
- A grant of an unlisted feed that covers any day of the month loses all its days in the period. If that splits it, the earlier part keeps its id. Grants that begin after the month are left alone.
- A mismatch is an existing login whose listed holder holds it on no day of the month. An entry with no holder is never one.
- A load makes at most one adjustment for each login and closed month. Two of them may cancel out, as when a feed moves between logins, and `adjusted` leaves out a month where they all do.
- A list gets 400 for a login that's listed twice, an unknown feed, or a control or format character in a name or a reference that it would add. Records that already have one can be listed. A name or a reference that's empty, too long or has a space at either end always gets 400. A repeated feed counts once, and an empty list is valid.
- The quotas apply to what a load leaves, so a firm with all 500,000 grants can load a list that deletes as many as it adds.
- Every load is recorded, even one that changes nothing, and replaces the record of the last for that vendor and month.
- A list can be loaded again, but not removed. So one that was loaded under the wrong month still ends the period of the list before it.
- A last day that an earlier list gave a grant counts for `cut` like any other.
- A list needn't be able to change 10,000 desks that each have a year's daily rota.
- A search for a person or a login that gives an empty text, or an unknown vendor, finds nothing.
