#!/usr/bin/env python3
"""Checks that one firm's corrections can't fill the server that it shares with another."""
import os

from service import Refusal, add_firm, log_in_staff, start

FEEDS = [f"london-equities-order-book-{number:03}" for number in range(500)]
MONTHS = [f"{year}-{month:02}" for year in range(2014, 2016) for month in range(1, 13)]

os.environ["STET_MEMORY"] = "2G"
server = start()
try:
    staff = log_in_staff()
    staff.call("PUT", "/vendors/wire", {"name": "Wire"})
    for feed in FEEDS:
        staff.call("PUT", f"/feeds/{feed}", {"name": feed})
    admin, firm = add_firm(staff, "acme", MONTHS[0])
    neighbor, other_firm = add_firm(staff, "bell", MONTHS[0])

    login = admin.call("POST", f"{firm}/logins", {"vendor": "wire", "name": "desk"})["id"]
    login = f"{firm}/logins/{login}"
    for feed in FEEDS:
        admin.call("POST", f"{login}/grants", {"feed": feed, "first_day": "2014-01-01"})
    for month in MONTHS:
        admin.call("POST", f"{firm}/declarations", {"month": month})

    # Each of these moves 500 feeds from one kind of user to another, in all 24 months.
    try:
        for accepted in range(1_000):
            admin.call("POST", f"{login}/holders", {"holder": ["program", "terminal"][accepted % 2]})
    except Refusal as refusal:
        _, status, reply = refusal.args
        assert status == 409 and b'"error":"quota"' in reply, (accepted, status, reply)
    assert accepted == 5_000_000 // (1_000 * len(MONTHS)), accepted

    # Removing a change of holder needs room too. Setting this one up changes no month's count.
    holder = admin.call("GET", login)["first_holder"]
    admin.call("POST", f"{login}/holders", {"holder": holder, "first_day": "2014-01-01"})
    admin.call("POST", f"{login}/holders", {"holder": "unlinked"})
    assert admin.call("DELETE", f"{login}/holders/2014-01-01", status=409)["error"] == "quota"

    # The refused corrections left nothing behind, and both firms can still work.
    for month in [MONTHS[0], MONTHS[-1]]:
        corrected = admin.call("GET", f"{firm}/declarations/{month}")["corrected"]
        assert corrected == admin.call("GET", f"{firm}/months/{month}")
    admin.call("POST", f"{login}/holders", {"holder": "program", "first_day": "2016-01-01"})
    admin.call("POST", f"{firm}/declarations", {"month": "2016-01"})
    neighbor.call("POST", f"{other_firm}/declarations", {"month": MONTHS[0]})
finally:
    server.kill()
