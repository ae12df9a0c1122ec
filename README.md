# Counting market data users
An exchange charges trading firms each month for everyone who may see its prices. Firms receive those prices through several vendors, so one person often has several logins, and it's easy to pay for them twice. This HTTP service records who may see what, and turns that into each firm's monthly count of chargeable users.

- A **feed** is one of the exchange's streams of prices, and a **vendor** is a company that supplies feeds to firms.
- A **login** is a firm's account at one vendor. Its **holder** is a person, a shared terminal or a program, and can change from day to day. A login with no known holder is **unlinked**.
- A **grant** lets a login see a feed for some days. It may have a minimum **term**, during which it can't be withdrawn.
- A vendor's **list** gives all of a firm's logins there in one month, with their feeds. Loading it brings the firm's records into line.
- The exchange's **rules** say which detailed feeds contain simpler ones, and which feeds are counted together as a **bundle**.
- A **declaration** is a firm's count for a month that it has closed, and never changes. If the firm corrects its records later, the service adds an **adjustment** to that month.
- A **saving** is a set of grants whose withdrawal would really lower a future month's count.

The exchange's **staff** publish the feeds, vendors and rules, and add the firms. Each firm's **administrators** keep its records and close its months.

## Running a firm's month
Build the server and start it:

    stet build
    STAFF_NAME=exchange STAFF_PASSWORD='a long password' tmp/main

Those two settings create the staff account. The server listens on `HOST` and `PORT` (127.0.0.1:8080), and keeps its data in `DATA` (data/).

Then run this in another shell. It needs curl 7.82 or later and Python 3, and a server with no data yet.

```sh
call() { curl -s "127.0.0.1:${PORT:-8080}$3" -X "$2" -H "Authorization: Bearer $1" ${4:+--json} ${4:+"$4"}; echo; }
field() { python3 -c "import json, sys; print(json.load(sys.stdin)$1)"; }

# The staff publish two feeds and two vendors, and the rule that depth contains top.
staff=$(call - POST /login '{"name":"exchange","password":"a long password"}' | field "['token']")
for item in feeds/top feeds/depth vendors/wire vendors/tape; do call $staff PUT /$item '{"name":"Example"}'; done
call $staff PUT /rules/2026-01 '{"contains":{"depth":["top"]}}'

# Pat signs up, and the staff add Acme with Pat as its administrator.
account=$(call - POST /join '{"name":"pat","password":"another password"}')
pat=$(echo "$account" | field "['token']")
acme='{"name":"Acme","first_month":"2026-11","admin":"'$(echo "$account" | field "['id']")'"}'
firm=/firms/$(call $staff POST /firms "$acme" | field "['id']")

# Pat previews wire's list for November and loads it. Tape's list doesn't say whose its login is.
wire='{"logins":[{"name":"ann","feeds":["depth"],"holder":{"reference":"E7","name":"Ann Lee"}}]}'
call $pat POST $firm/lists/wire/2026-11/preview "$wire"
call $pat PUT $firm/lists/wire/2026-11 "$wire"
call $pat PUT $firm/lists/tape/2026-11 '{"logins":[{"name":"alee","feeds":["top"]}]}'

# Pat closes November. It declares 2, since the unlinked login counts as a person.
call $pat POST $firm/declarations '{"month":"2026-11"}'

# That login turns out to be Ann's too. November still declares 2, but is adjusted by -1, to 1.
ann=$(call $pat GET "$firm/people?reference=E7" | field "['items'][0]['id']")
alee=$(call $pat GET "$firm/logins?vendor=tape&name=alee" | field "['items'][0]['id']")
call $pat POST $firm/logins/$alee/holders '{"holder":{"person":"'$ann'"}}'
call $pat GET $firm/declarations/2026-11

# To save 1 in a later month, Acme would have to withdraw both of Ann's grants.
call $pat GET $firm/months/2099-01/savings
```

NOTES.md has the finer rules of counting, terms and lists.

## Limits
### What to watch for
- **Preview a list before you load it.** A mistaken list can be accepted where the one that undoes it gets 413 or 409 `quota`.
- **A corrected list doesn't bring back what a mistaken one cut.** It gives the feed back as a new grant, without the old one's days or term. So check `cut` in the preview, and keep the load's reply, since `cut` isn't shown anywhere else. Put those grants right by hand, with `PUT /logins/:login/grants/:grant`.
- **A listed feed still lapses if its recorded grant ends in that month.** The list leaves that grant as it is, and the reply doesn't mention it.
- **A reference has to stand for one person.** Leave out a holder whose reference is a placeholder, such as "N/A". A list is refused if it gives a new login's reference two names, but names aren't compared with a saved person's or another list's. If two lists each give "N/A" to one new login, those two are counted as one person.
- **A person's old reference is forgotten.** After it changes, a list that gives a new login the old one adds a second person.
- **References that look alike can differ.** "E7" with a Greek Ε is another person, and so is "E7" with a variation selector (U+FE0F) or a Hangul filler (U+3164), though those are invisible. The same goes for logins' names.
- **A saving can name a grant that starts in its month.** A withdrawal can't end a grant before it starts, so that grant has to be deleted instead.
- **A firm's first month can't be changed,** and its months close in order from that one.

### Quotas
A request that would go over one of these gets 409 `quota`. The refusal doesn't say which record it's about, even for a list. Grants and changes of holder that have ended count too.

| For | There can be at most |
|-|-|
| The exchange | 500 feeds and 500 vendors |
| A firm's records | 100,000 people, 300,000 logins, 500,000 grants, and lists for 10,000 pairs of vendor and month |
| A firm's administrators | 100 at once, and 10,000 appointments and dismissals, after which only staff can make more |
| A firm's adjustments | A million, with 5 million lines between them |
| A login | 1,000 grants and 500 changes of holder |
| A person | 100 logins |

A firm that uses up its adjustments can never correct a closed month again. Nothing limits all firms together, or a firm's changes of holder in all, so the operator has to watch the server's memory.

### Size and time
A request's body may be 64 KiB, which limits a month's rules. A vendor's list may be 8 MiB, and a what-if 24 MB. A longer body gets 413.

A correction to one login gets 422 and saves nothing if it needs over a second of recounting. That can happen across decades of closed months, under rules where hundreds of feeds contain each other. Make such a correction a period at a time.

The savings of a login with 500 feeds that 28 people share take minutes to read, and a page at `limit=500` can get 504.

A load may write 64 MiB and use 1 GiB of memory, or else it gets 413. It may take 10 seconds of CPU time, or else it gets 422. Either way nothing is saved. Other writers wait for a load or a preview, so these times matter to every firm:

| 10,000 new logins with five feeds each | Takes about |
|-|-|
| Into an open month, or one closed month | Half a second |
| With 12 closed months in the period | 2 seconds |
| With 24 closed months in the period | 3 seconds, if the feeds' codes are short |
| With 18 closed months and 32-byte codes, or with 36 and short ones | It gets 413 |

So a load has room for at least 120,000 adjustments of five lines. Each other closed month in which 10,000 changed logins have grants adds about 20 ms. If a period is too long, load a later month's list first. That shortens it, though each part then gets grants of its own.

Changes of holder add to that. For each login that a list changes, everyone who held it is looked at in each closed month of the period, along with their other logins. These times are for teams of 100 who each move on one desk every weekday, with five feeds on each desk:

| A list that changes every desk | Takes about |
|-|-|
| 1,000 desks with a year's rota, into one closed month | 1 to 2 seconds |
| The same, with 12 closed months in the period | 6 seconds |
| 1,000 desks that each gain a feed which the rest of their team lacks | 3 seconds for each closed month |
| 10,000 desks with one month's rota, into that closed month | 3 seconds |

A changed login is also written whole, at about 42 bytes for each change of holder that it has ever had. So the logins that one list changes can have about 1.5 million between them, and a list can't change 10,000 desks that each have a year's daily rota. Such a list has to be loaded in stages, each of which changes some of the desks and lists the rest as they are.

## Routes
Send a token as `Authorization: Bearer TOKEN`. A refusal is `{error, message}`, and a write that repeats an `idempotency-key` header is done once.

| Route | Body, or what it does |
|-|-|
| `POST /join`, `/login`, `/logout` | `{name, password}` gets an account's `id` and a bearer `token` |
| `POST /password` | `{old_password, new_password}`, for anyone who's signed in. It ends all their tokens, and answers as `/login` does. A wrong old password gets 403 |
| `GET /feeds`, `/vendors`, `/rules/:month` | For anyone who's signed in |
| `PUT /feeds/:code`, `/vendors/:code` | Staff: `{name}` |
| `PUT /rules/:month` | Staff: `{contains: {feed: [feed]}, bundles: [{code, feeds}]}`, from that month until the next rules. 409 `closed` if a firm has closed one of those months |
| `POST /firms` | Staff: `{name, first_month, admin}`, where `admin` is an account's id |
| `GET /firms`, `/firms/:firm` | The firms that the caller may see |

The rest are under `/firms/:firm`.

| Route | Body, or what it does |
|-|-|
| `PUT`, `DELETE /admins/:member` | Appoints or dismisses an administrator |
| `GET /appointments` | Each appointment or dismissal, oldest first: `{made_at, made_by, by_staff, member, change}`, where `change` is `"appointed"` or `"dismissed"` |
| `GET`, `POST /people`; `GET`, `PUT /people/:person` | `{reference, name}` |
| `GET /people?reference=`, `/logins?vendor=&name=` | A page of the one match, ignoring case, or an empty page |
| `GET`, `POST /logins`; `GET /logins/:login` | `{vendor, name, holder?}`. A holder is `{"person": id}`, `"terminal"`, `"program"` or `"unlinked"` |
| `POST /logins/:login/holders` | `{holder, first_day?}` links or marks a login, from that day or from the start, until the next day in its `handovers` |
| `DELETE /logins/:login/holders/:day` | Removes that day's change of holder, so the holder before it carries on until the next change. 404 if there's none |
| `POST /logins/:login/grants` | `{feed, first_day, last_day?, term_ends?}`, where `term_ends` is the last day of its minimum term |
| `POST /logins/:login/grants/:grant/withdrawal` | `{last_day}` ends the grant on that day, or on its `term_ends` if that's later. It never lengthens the grant |
| `PUT`, `DELETE /logins/:login/grants/:grant` | Corrects a grant, or cancels it altogether, whatever its term. A correction that leaves out `term_ends` removes it |
| `PUT /lists/:vendor/:month` | `{logins: [{name, feeds, holder?}]}` loads all that the vendor supplied in that month (see below) |
| `POST /lists/:vendor/:month/preview` | The same reply or refusal, with nothing saved |
| `GET /lists` | Each pair's latest load, by month and then vendor: `{vendor, month, loaded_at, loaded_by}` |
| `GET /months/:month` | The count as the records stand now |
| `GET /months/:month/access` | Each user's grants, and what each is charged as |
| `GET /months/:month/savings` | Sets of grants whose withdrawal before that month would lower its count, allowing for their terms |
| `POST /months/:month/what-if` | `{withdraw: [grant id]}` shows the count if those grants were withdrawn before that month, and saves nothing. Each keeps the days of its term |
| `GET`, `POST /declarations` | `{month}` closes a month |
| `GET /declarations/:month` | What was `declared`, the sum `adjusted` since, and the `corrected` count |
| `GET /declarations/:month/adjustments` | Each adjustment, with who caused it and on which login |

The routes that list a firm's records answer in pages of `{items, next}`. Pass `?from=NEXT` for the next page, and a `limit` of up to 500.

A person's `reference` is the firm's own, such as a staff number. A reference or a login's name gets 400 if it has a control or format character anywhere (Unicode's Cc and Cf), such as a byte-order mark or a zero-width space. People's names may have them.

### Vendors' lists
A list adds the logins and people that are unknown, and changes the grants of all the firm's logins at that vendor, so that they have just the listed feeds in that month. The changes last for the list's *period*, which runs until the next month that has a list from that vendor. A listed holder is `{reference, name}`, `"terminal"` or `"program"`. The reply has these fields:

| Field | What it is |
|-|-|
| `new_logins`, `new_people` | How many were added |
| `granted`, `withdrawn` | Each `{name, feed}`, by the login's saved name and then the feed |
| `cut` | Each grant that loses a day and had a last day or a term, as it was before: `{name, id, feed, first_day, last_day, term_ends}`. They're sorted as `withdrawn` is, and then by first day and id |
| `mismatches` | The names of existing logins whose listed holder holds them on no day of the month. A list never changes a holder |
| `change` | The change in the month's count |
| `adjusted` | `{month, change}` for each closed month whose lines change, oldest first |

If a list gets 400 for one of its entries, the refusal's `field` says which, counting from 0, as in `logins[2].feeds[0]`. A 409 `quota` has no `field`, even if one entry caused it. A load that repeats an `idempotency-key` gets 409 `already_done` if its first reply was over 1 MiB.

## If the staff password leaks
`STAFF_PASSWORD` is only read for a new name, so the usual way to change it is `POST /password`. If it has leaked, take these steps instead:

1. Restart with a new `STAFF_PASSWORD`, and a `STAFF_NAME` that no account has ever had. That creates a staff account, and shuts out every earlier one for good: it can't log in, and its tokens get 401. This works even if the thief has changed the old password, or the password is just lost.
2. Log in as the new account, and see that its `role` is 1. If the name was taken, or the name or the password wasn't acceptable, the server only logs a warning, and the old account is still staff.
3. Look over what the old account did, which all stays. Check the feeds, vendors, rules and firms, and each firm's `GET /appointments` for entries with `by_staff`. Dismiss anyone whom the thief appointed, and anyone whom they appointed in turn, since those accounts still work.

Earlier releases left the old account as staff after a restart with a new `STAFF_NAME`. An upgrade shuts out no account, so if you ever changed the name, take these steps once.

## What's proved
`stet prove` checks these for every input. The proofs say what's true of a request that succeeds. That valid requests do succeed is only tested. They take Stet's libraries on trust, including the store, and who is signed in or is staff.

Savings, what-ifs and keeping one firm from reading another's records are under "What's only tested".

**A month's count,** from the saved records to its lines (src/census.stet):
- Each line is the number of different users who are charged for that product, through all of the firm's logins and no other firm's.
- Logins that are linked to the same person make one user, at however many vendors, and no other two logins do. So someone who's entered twice, or has an unlinked login, counts as more than one user.
- A user has a feed exactly if they hold a login on a day of the month that one of its grants for that feed covers.
- A user is charged for exactly the feeds that no other feed of theirs contains, and each feed they have is charged or is inside one that is.
- Each charged feed comes under one product: itself, or a bundle that replaces all of its feeds. Bundles apply largest first, and then in the order they were listed.
- A month is counted under the latest rules that start in it or before it, or under none if there aren't any.
- The rules that `PUT /rules/:month` saves are those it was sent. One feed contains another exactly if they say so, directly or through other feeds. That it does save them is only tested.

**A declaration and its adjustments add up to that count,** on every line, in a new store and after any route's change (src/balance.stet). So a route that saved a correction without its adjustments, or declared another number, wouldn't be proved. This isn't checked as the server runs, and the proof has two gaps:
- Closing a month takes two steps: `State.draft` counts it, and then that count is saved. It's proved that the count is still right if it's saved, whatever changed in between. It's assumed that the count came from `State.draft`, since only the state module can make one.
- The proof shows that no change upsets the sum. It doesn't show that data from an earlier release added up to begin with.

**A closed month's rules:**
- After any route's change, each closed month is under the same rules as before.
- The step that saves new rules refuses them exactly if a month that some firm has closed would come under them. The route's status, 409 `closed`, is only tested.

**Withdrawing a grant** (`Grant.withdraw` in src/login.stet):
- The grant ends on the day that was asked for, or on its `term_ends` if that's later. If it already ended sooner, it stays as it is. Nothing but its last day changes.
- So a withdrawal never takes away a day of the term, and never adds a day. A correction, a deletion or a vendor's list can still take those days away.
- The routes are only tested: that a grant is saved with the `term_ends` that was sent, that a withdrawal's result is saved, and that a day before the grant's first is refused.

**Loading a list** (`State.load_list` in src/lists.stet):
- Each listed login then exists, and each of the firm's logins at that vendor has exactly its listed feeds in that month, or none if it isn't listed.
- If an entry adds a login, the list gives its holder's reference only one name, ignoring case.
- No other vendor's or firm's login changes, and no existing login's name or holders.
- No day's access changes outside the list's period, which runs from its month until the next month that has a list from that vendor. Inside it, a login never loses a listed feed or gains an unlisted one.
- Each grant that had a last day or a term is either just as it was, or is in the reply's `cut` as it was.
- The rest is only tested: which of the period's days change, the ids and terms of what's left of a cut grant, the people and holders that are added, that `cut` has nothing else, the rest of the reply and its JSON, the refusals, and that the route passes on the list that was sent.

**Replies:**
- Wherever a reply has a `total` and `lines`, the total is the sum of the lines, and no line is 0 or repeated.
- `GET /months/:month` returns the count above. `GET /declarations/:month` returns what was declared, and an `adjusted` that takes it to `corrected`, which is that count too. Writing those as JSON is only tested.

**Who may change what** (src/change_rules.stet). These are proved for every route, and are also checked at each change:
- A closed declaration or an adjustment is never changed or removed. No rules are published that a closed month would come under.
- Only a firm's administrators change its people and logins, cause its adjustments or close its months. A month can't be closed until it has ended.
- Only they load its lists, and only for a month that has begun. A record of a load says truly who made it and when, and is never removed. That each load is recorded is only tested.
- No person is saved with a control or format character in their reference, and no new login with one in its name. Which characters those are is only tested, on all of Unicode.
- Only staff change feeds, vendors and rules, or add a firm. Only they and a firm's administrators choose its administrators. Staff may choose themselves, and can then do all that an administrator can.
- Each change of a firm's administrators adds one entry to its list, with who made it, when, and whether they're staff. No other entry is added, and none is changed or removed. That `GET /appointments` shows them all, in order, is only tested.

## What's only tested
`stet test --scripts` runs the tests, apart from those in slow/. These are tested against a slow model that counts a day at a time, on random firms and rules:
- That the routes for grants and holders save what they're asked to, and that the lists of access and adjustments are right.
- That each what-if and each saving is exact, also when a term ends during the month on a login that changes hands.
- That lists loaded in any order, among changes by hand, change the right days, report just what they did, and make at most one adjustment for each login and month.
- That a list is refused for a reference with two names exactly when it should be, and at the right entry.
- That no saving is missed which takes a single grant, one charged feed at all of a user's vendors, or one of a user's products with the feeds that would be charged in its place. Feeds that a term keeps for that user are left out.

That no firm learns of another's records is tested in three ways: by trying every route on another firm's ids, by comparing every route's replies with and without another firm's login and grant, and by comparing a firm's whole history alone and among busy neighbors. None of them looks at timing.

That a new staff account shuts out the earlier ones, and a new password ends the old one and its tokens, are tested on random runs of starts, sign-ups and changes of password (src/accounts.tests). test/wrong_passwords.py tries the limit on guesses.

A race of two closes, three corrections and new rules is tried on the stored state in all 5,040 orders, and smaller races through the server in a few dozen. Other tests cover the routes' refusals, crashes and disk faults, and test/readme.py runs the example above.

A load is one change to the store, and a preview is the same change, checked and then discarded. That a load is saved whole or not at all, and that its preview matches it and saves nothing, are tested.

No proof covers time, memory or the quotas:
- Firms of many shapes, at a hundredth of the quotas and with 25 feeds, are counted in a hundredth of a request's memory (src/records.tests).
- test/run.py runs the built server, and test/churn.py checks that one firm's corrections can't fill it.
- test/largest_list.py loads 10,000 logins into a closed month and into a closed year, and fills a firm's quota of lists.
- test/long_lists.py follows `next` through the `access` and `savings` of 80,000 people with 480,000 grants, which take about 3 and 6 seconds. It also checks that the time grows in proportion to the firm, for each kind of holder.
- test/rota_loads.py times lists of 100 desks with a year's rota, and slow/largest_rota.py one of 1,000.
- test/appointments.py fills a firm's list of appointments, and has staff go past its quota.
- slow/largest_firm.py fills a firm with 500,000 grants, which take under half a second to count and 450 MB of memory. slow/shared_desks.py has 300,000 that change hands every day, which take one or two seconds. Both firms' grants have terms.
