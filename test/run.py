#!/usr/bin/env python3
"""Runs the built server with a full catalog, a full login and two years of closed months."""
from service import Client, add_firm, log_in_staff, start

FEEDS = [f"f{number}" for number in range(500)]
MONTHS = [f"{year}-{month:02}" for year in range(2014, 2016) for month in range(1, 13)]

server = start()
try:
    staff = log_in_staff()
    staff.call("PUT", "/vendors/wire", {"name": "Wire"})
    for feed in FEEDS:
        staff.call("PUT", f"/feeds/{feed}", {"name": feed})
    staff.call("PUT", "/feeds/extra", {"name": "One too many"}, status=409)

    # From 2015, each feed contains the next.
    chain = {"contains": {outer: [inner] for outer, inner in zip(FEEDS, FEEDS[1:])}}
    staff.timed("publish the longest chain of feeds", "PUT", "/rules/2015-01", chain)
    staff.call("PUT", "/rules/2020-01", {})

    admin, firm = add_firm(staff, "acme", MONTHS[0])
    login = admin.call("POST", f"{firm}/logins", {"vendor": "wire", "name": "ann"})["id"]
    login = f"{firm}/logins/{login}"
    for feed in FEEDS * 2:
        details = {"feed": feed, "first_day": "2014-01-01", "term_ends": "2998-12-01"}
        admin.call("POST", f"{login}/grants", details)
    admin.call("POST", f"{login}/grants", {"feed": "f0", "first_day": "2014-01-01"}, status=409)
    for month in MONTHS:
        admin.call("POST", f"{firm}/declarations", {"month": month})

    admin.timed("correct every closed month", "POST", f"{login}/holders", {"holder": "program"})
    savings = admin.timed("find the savings", "GET", f"{firm}/months/2999-01/savings")
    assert [len(saving["withdraw"]) for saving in savings["items"]] == [2] * 500

    # All of it is really on the disk.
    server.kill()
    server.wait()
    server = start()
    admin = Client(admin.token)
    declarations = admin.timed("list the declarations", "GET", f"{firm}/declarations?limit=500")
    assert [declaration["month"] for declaration in declarations["items"]] == MONTHS
    for declaration in declarations["items"]:
        feeds = FEEDS if declaration["month"] < "2015" else ["f0"]
        for field, kind in [("declared", "person"), ("corrected", "program")]:
            lines = [{"product": {"feed": feed}, "kind": kind, "count": 1} for feed in sorted(feeds)]
            assert declaration[field]["lines"] == lines, declaration["month"]

    # A login can have all of its changes of holder, and removing the first adjusts every month.
    for year in range(3000, 3499):
        admin.call("POST", f"{login}/holders", {"holder": "program", "first_day": f"{year}-01-01"})
    admin.call("POST", f"{login}/holders", {"holder": "terminal", "first_day": "2014-01-01"})
    one_more = {"holder": "program", "first_day": "3499-01-01"}
    admin.call("POST", f"{login}/holders", one_more, status=409)
    admin.timed("remove a change of holder", "DELETE", f"{login}/holders/2014-01-01")
    assert admin.call("GET", f"{firm}/declarations?limit=500") == declarations
    admin.call("POST", f"{login}/holders", one_more)

    # One what-if can take the grants of several logins.
    spare = admin.call("POST", f"{firm}/logins", {"vendor": "wire", "name": "spare"})["id"]
    spare = f"{firm}/logins/{spare}"
    for feed in FEEDS * 2:
        admin.call("POST", f"{spare}/grants", {"feed": feed, "first_day": "2020-01-01"})
    grants = [grant["id"] for path in [login, spare] for grant in admin.call("GET", path)["grants"]]
    what_if = f"{firm}/months/2999-01/what-if"
    assert admin.call("POST", what_if, {"withdraw": grants})["change"]["total"] == -1_000

    # It can name as many as a firm may have, but only for someone who may see the firm.
    longest = {"withdraw": grants * (500_000 // len(grants))}
    assert admin.timed("ask the longest what-if", "POST", what_if, longest)["after"]["total"] == 0
    stranger, _ = add_firm(log_in_staff(), "bell", MONTHS[0])
    stranger.call("POST", what_if, {**longest, "unknown": "field"}, status=404)

    # A month earlier, the first login's grants are still in their term.
    last_month = f"{firm}/months/2998-12"
    outcome = admin.timed("ask it inside a term", "POST", f"{last_month}/what-if", longest)
    assert outcome["after"]["total"] == 500
    savings = admin.call("GET", f"{last_month}/savings")["items"]
    assert [saving["user"] for saving in savings] == [{"unlinked": spare.split("/")[-1]}] * 500
    withdrawal = f"{login}/grants/{grants[0]}/withdrawal"
    ended = admin.timed("withdraw inside a term", "POST", withdrawal, {"last_day": "2014-01-01"})
    assert ended["last_day"] == "2998-12-01"
    assert admin.call("GET", f"{firm}/declarations?limit=500") == declarations

    server.terminate()
    assert server.wait(10) == 0
finally:
    server.kill()
