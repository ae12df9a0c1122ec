# Reviews

## 2027-01-09, at 5f3e59b
I found no wrong count, lost data, leak or panic. The two bugs are both minutes of work where seconds would do. Times are from the built server on four cores.

### Bugs
**1. Reading a large firm's `access` or `savings` takes minutes, and grows with the square of its size.**
- Input: feeds a to e, and no rules. Load three vendors' lists for 2026-09, with the feeds a and b, b and c, and d and e. Each has the logins `u0` to `u79999`, held by the people `E0` to `E79999`. That's 480,000 grants, which is inside every quota. Then follow `next` through `GET /firms/:firm/months/2027-02/access?limit=500`, and through `savings`.
- Right: a few seconds for each. The month's whole count takes 0.26 s, and paging through all 240,000 logins with their grants takes 2.6 s. These lists are the only way to see what's behind a declaration, or to find the best savings.
- Seen: `access` took **243 s** (953 pages), and `savings` **214 s** (800 pages), at the largest `limit`. With a few rules, `access` took 4.4 s for 10,000 such people, and 17.8 s for 20,000.

**2. The savings of one shared login with every feed take over two minutes.** This input is allowed, but less likely.
- Input: feeds `f0` to `f499`. Each even feed contains the next (`f0` contains `f1`), and there are 123 bundles, `f0`+`f2`, `f4`+`f6` and so on to `f488`+`f490`. The firm's only login has all 500 feeds from 2026-09-01, and goes to a different person on each of February 2027's 28 days. Follow `next` through `GET /firms/:firm/months/2027-02/savings`.
- Right: a few seconds at most, for 28 users and 500 grants. The month's count takes 0.02 s.
- Seen: **138 s** in all. A page takes 4.7 s even with `limit=1`, and 19 s with `limit=500`.

### For the owner to decide
NOTES.md allows each of these. I tried them, and they could hurt a firm.
- **A mistaken list erases a term for good.** Ann has top from 2026-09-01, with `term_ends` 2027-08-31. Load September's list without her, and then with her. Her grant comes back with no term, and the reply has no field that would warn of it. A withdrawal with last day 2026-09-30 then ends it on that day, so the firm declares 11 months too few. The ticket on terms set out to stop that.
- **A listed feed can lapse unnoticed.** Ann's top is recorded as ending on 2026-09-10, and September's list, the vendor's latest, has it. The load reports nothing, and October counts 0. Had she had no grant at all, the list would have given her one without end.
- **A saving can name a grant that can't be withdrawn in time.** A grant from 2027-03-01 is offered as March's saving, but a withdrawal with last day 2027-02-28 gets 400. It has to be deleted, which the ticket keeps for mistakes.
- **A mistyped `first_month` is for good.** A firm that's added with 2062-09 for 2026-09 can't close a month until 2062, and no route corrects or removes it.
- **Some invisible characters still make a second person.** The reference "ab" is accepted beside the same with U+FE0F or U+3164 in it, and "a b" beside the same with a no-break space. Such a person would be counted twice.

### What I tried
- 400 random firms through HTTP, against a day-by-day model of my own, with terms, changes of holder, closes, three sets of rules, and lists in any order. It agreed on every count, 2,578 withdrawals, 2,995 loads and their previews, and 14,199 savings, and on the what-ifs and the sums of adjustments.
- Malformed dates, the years 0000 and 9999, unknown and repeated fields, odd Unicode, and made-up cursors.
- Another firm's administrator, a dismissed one, staff, and callers with no firm or no token. Idempotency keys that were repeated, reused, and repeated after a restart.
- Seven callers closing months, loading lists and granting at once, and then `kill -9`. All 7,189 acknowledged grants were kept, and each declaration added up. With its data file cut in half, the server refuses to start.
- Lists of 80,000 logins, previews and loads on both sides of the 64 MiB limit, and corrections across 120 closed months with 500 feeds.
