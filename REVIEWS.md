# Reviews

## 2027-01-09, at 5f3e59b
I found no wrong count, lost data, leak or panic. The two bugs are both minutes of work where seconds would do. Times are from the built server on four cores.

### Bugs
**1. Reading a large firm's `access` or `savings` takes minutes, and grows with the square of its size.**
- Input: feeds a to e, and no rules. Load three vendors' lists for 2026-09, with the feeds a and b, b and c, and d and e. Each has the logins `u0` to `u79999`, held by the people `E0` to `E79999`. That's 480,000 grants, which is inside every quota. Then follow `next` through `GET /firms/:firm/months/2027-02/access?limit=500`, and through `savings`.
- Right: a few seconds for each. The month's whole count takes 0.26 s, and paging through all 240,000 logins with their grants takes 2.6 s. These lists are the only way to see what's behind a declaration, or to find the best savings.
- Seen: `access` took **243 s** (953 pages), and `savings` **214 s** (800 pages), at the largest `limit`. With a few rules, `access` took 4.4 s for 10,000 such people, and 17.8 s for 20,000.

**2. The savings of one shared login with every feed take over two minutes.** This input is allowed, but less likely.
- Input: feeds `f0` to `f499`. Each even feed contains the next (`f0` contains `f1`), and there are 123 bundles, `f0`+`f2`, `f4`+`f6` and so on to `f488`+`f490`. The firm's only login has all 500 feeds from 2026-09-01, and goes to a different person on each of February 2027's 28 days. Follow `next` through `GET /firms/:firm/months/2027-02/savings`.
- Right: a few seconds at most, for 28 users and 500 grants. The month's count takes 0.02 s.
- Seen: **138 s** in all. A page takes 4.7 s even with `limit=1`, and 19 s with `limit=500`.

### For the owner to decide
NOTES.md allows each of these. I tried them, and they could hurt a firm.
- **A mistaken list erases a term for good.** Ann has top from 2026-09-01, with `term_ends` 2027-08-31. Load September's list without her, and then with her. Her grant comes back with no term, and the reply has no field that would warn of it. A withdrawal with last day 2026-09-30 then ends it on that day, so the firm declares 11 months too few. The ticket on terms set out to stop that.
- **A listed feed can lapse unnoticed.** Ann's top is recorded as ending on 2026-09-10, and September's list, the vendor's latest, has it. The load reports nothing, and October counts 0. Had she had no grant at all, the list would have given her one without end.
- **A saving can name a grant that can't be withdrawn in time.** A grant from 2027-03-01 is offered as March's saving, but a withdrawal with last day 2027-02-28 gets 400. It has to be deleted, which the ticket keeps for mistakes.
- **A mistyped `first_month` is for good.** A firm that's added with 2062-09 for 2026-09 can't close a month until 2062, and no route corrects or removes it.
- **Some invisible characters still make a second person.** The reference "ab" is accepted beside the same with U+FE0F or U+3164 in it, and "a b" beside the same with a no-break space. Such a person would be counted twice.

### What I tried
- 400 random firms through HTTP, against a day-by-day model of my own, with terms, changes of holder, closes, three sets of rules, and lists in any order. It agreed on every count, 2,578 withdrawals, 2,995 loads and their previews, and 14,199 savings, and on the what-ifs and the sums of adjustments.
- Malformed dates, the years 0000 and 9999, unknown and repeated fields, odd Unicode, and made-up cursors.
- Another firm's administrator, a dismissed one, staff, and callers with no firm or no token. Idempotency keys that were repeated, reused, and repeated after a restart.
- Seven callers closing months, loading lists and granting at once, and then `kill -9`. All 7,189 acknowledged grants were kept, and each declaration added up. With its data file cut in half, the server refuses to start.
- Lists of 80,000 logins, previews and loads on both sides of the 64 MiB limit, and corrections across 120 closed months with 500 feeds.

## 2027-01-09, a second review, at 4d03fb4
This one looked where the first didn't. The code hasn't changed since, so the first review's bugs still stand. I found no wrong count, lost data, leak or panic. Times are from the built server on four cores.

### Bugs
**1. A list of only 1,000 logins can't be loaded into one closed month, if the firm's desks have a rota.**
- Input: feeds a to f, no rules, and a firm whose first month is 2026-01. Load January's list with the logins `u0` to `u999`, each with a to e and a person of its own. Split them into ten teams of 100, whose people move on one desk every weekday of 2026. That's 261 changes of holder for each login and 100 logins for each person, both inside the quotas. Close 2026's months. Then `PUT /lists/wire/2026-12` with the same logins, each with b to f.
- Right: 200, with 1,000 grants and 1,000 withdrawals, and December alone adjusted. The ticket on lists (f65e082) says that 10,000 logins with five feeds each "must load, even into a closed month". README.md's limits go by logins, feeds and closed months, and this is a tenth of their smallest case. December's whole count takes 0.02 s.
- Seen: **422 `over_cpu`** after 10 s, all three times, while every firm's writes have to wait. README.md's advice, to load a later list first, can't take December out of its own period. Before the months were closed, the preview took 5.7 s. Teams of 25 took 2.8 s to load. With 10,000 such logins and just December's rota, a load took 7.1 s, against 0.3 s with no rota.

**2. A list that's refused for one entry's quota doesn't say which entry.** This one is small.
- Input: a list with 101 new logins whose holder has the reference "E1".
- Right: a refusal whose `field` names the entry. README.md says "If an entry is refused, the refusal's `field` says which". In a long list, nothing else shows what to mend.
- Seen: 409 `{"error": "quota", "message": "There can be at most 100 of those."}`, with no `field`, and no word of which person, or of what there are too many.

### For the owner to decide
NOTES.md or README.md allows each of these. I tried them, and they could hurt a firm.
- **A placeholder reference merges different people, with no warning.** A list has 30 new logins with bonds, whose holders have 30 different names and all the reference "N/A". It adds one person, shows no mismatch, and counts 1 where 30 are due. Anna Weiß and Ben Weiss merge too, if their references are "Weiß" and "Weiss". By hand, the second of those gets 409.
- **A staff account can't be taken away, or given a new password.** After a restart with a new `STAFF_PASSWORD`, the old one still logs in and the new one gets 401. With a new `STAFF_NAME` too, the old account is still staff, and appointed itself to a firm. No route changes a password or removes an account, so a leaked one opens every firm for good.
- **A mistaken list can be accepted where the one that undoes it is refused.** A firm has 40,000 logins with five feeds, from its first month's list, and seven closed months. An empty list for that month gets 200, and corrects all seven to 0. The right list then gets 413, until a later month's is loaded first. With 10,000 logins and 26 closed months, the second such mistake is for good: the right list gets 409 `quota`, and all 26 months stay at 0.
- **A list under the wrong year erases a grant's last day.** Ann has a feed from 2025-12-01 to 2026-03-31, and the firm has closed 2025-12 to 2026-11. Load a list without her as 2025-12, meaning 2026-12, and then the true 2025-12 list, which has her. She now counts in all 12 months where 4 are right. The reply to the mistaken load doesn't give the days that it deleted.
- **Changing a person's reference can count them twice.** Change Ann's from "E7" to "E70". A second vendor's list that still says "E7" for a new login adds another Ann, and shows only as `new_people: 1`.

### What I tried
- Upgrades from five earlier commits' data, after a clean stop and after `kill -9`. Records, counts, adjustments, tokens and idempotency keys all carried over, and a list and a close then added up. The release before terms refuses to start on data that has one.
- A second server on the same data, data reached through a link, data replaced or deleted while in use, and a file size limit. Each write was either refused or kept.
- SIGTERM, `kill -9` and a client that hangs up, at five times after sending a large load, each followed by a repeat. It was always saved whole or not at all, and once.
- Each of a firm's paged lists at four page sizes and with another firm's cursors, searches for odd text, case in Unicode, and malformed lists and rules.
- 40 counts at once on 300,000 logins, up to 1,500 bundles, 80,000 logins in a firm with 120 closed months, and people with 100 logins. One firm's 40 previews at once held up another's write for only about one preview's time.
- The first review's second bug needs no rules: a page of `savings` with `limit=1` took 22 s, for one person with 40 logins of 500 feeds that each go to 27 others in the month.
