#!/usr/bin/env python3
"""Loads lists of 10,000 logins into closed months, and fills a firm's quota of lists."""
import json

from service import Client, add_firm, log_in_staff, start

FEEDS = [f"london-equities-order-book-{number:05}" for number in range(5)]
OTHER_FEEDS = [f"f{number}" for number in range(495)]
YEAR = [f"2025-{month:02}" for month in range(1, 13)]
MAX_BODY = 8 << 20


def full_list(width):
    """Each login has a person of its own, and its texts are this many bytes long."""
    texts = [f"{number:0{width}}" for number in range(10_000)]
    holder = lambda text: {"reference": text, "name": text}
    return {"logins": [{"name": text, "feeds": FEEDS, "holder": holder(text)} for text in texts]}


def corrected(admin, firm, month):
    count = admin.call("GET", f"{firm}/declarations/{month}")["corrected"]
    assert count == admin.call("GET", f"{firm}/months/{month}")
    return count["total"]


server = start()
try:
    staff = log_in_staff()
    staff.call("PUT", "/vendors/wire", {"name": "Wire"})
    for feed in FEEDS + OTHER_FEEDS:
        staff.call("PUT", f"/feeds/{feed}", {"name": feed})

    # These rules are about as large as any can be, and don't affect the listed feeds.
    chain = {outer: [inner] for outer, inner in zip(OTHER_FEEDS, OTHER_FEEDS[1:])}
    staff.call("PUT", "/rules/2020-01", {"contains": chain})
    neighbor, acme = add_firm(staff, "acme", "2026-09")
    neighbor.call("PUT", f"{acme}/lists/wire/2026-09", {"logins": full_list(200)["logins"][:3]})
    acme_logins = neighbor.call("GET", f"{acme}/logins")

    admin, bolt = add_firm(staff, "bolt", "2026-09")
    assert admin.call("POST", f"{bolt}/declarations", {"month": "2026-09"})["declared"]["total"] == 0
    september, longest = f"{bolt}/lists/wire/2026-09", full_list(197)
    assert 8_000_000 < len(json.dumps(longest)) <= MAX_BODY
    shown = admin.timed("preview the longest body", "POST", f"{september}/preview", longest)
    assert admin.timed("load it", "PUT", september, longest) == shown
    assert (shown["new_logins"], shown["new_people"], len(shown["granted"])) == (10_000, 10_000, 50_000)

    # All of it is really on the disk.
    server.kill()
    server.wait()
    server = start()
    admin, neighbor = Client(admin.token), Client(neighbor.token)
    assert corrected(admin, bolt, "2026-09") == 50_000
    assert admin.timed("withdraw it all", "PUT", september, {"logins": []})["withdrawn"] == shown["granted"]
    assert corrected(admin, bolt, "2026-09") == 0
    assert neighbor.call("GET", f"{acme}/logins") == acme_logins
    assert neighbor.call("GET", f"{acme}/months/2026-09")["total"] == 15

    # A list's period can cover a year of closed months.
    admin, cole = add_firm(log_in_staff(), "cole", YEAR[0])
    for month in YEAR:
        admin.call("POST", f"{cole}/declarations", {"month": month})
    reply = admin.timed("adjust a year", "PUT", f"{cole}/lists/wire/{YEAR[0]}", full_list(20))
    assert reply["adjusted"] == [{"month": month, "change": reply["change"]} for month in YEAR]
    assert corrected(admin, cole, YEAR[-1]) == 50_000

    # A firm with all of its lists can still load one of them again.
    admin, dale = add_firm(log_in_staff(), "dale", "2026-09")
    lists = [f"{dale}/lists/wire/{1000 + at // 12}-{1 + at % 12:02}" for at in range(10_001)]
    for path in lists[:-1]:
        admin.call("PUT", path, {"logins": []})
    assert admin.call("PUT", lists[-1], {"logins": []}, status=409)["error"] == "quota"
    admin.call("PUT", lists[0], {"logins": []})

    # The length alone is enough for a body to be refused.
    admin.connection.putrequest("PUT", lists[0])
    admin.connection.putheader("Authorization", f"Bearer {admin.token}")
    admin.connection.putheader("Content-Length", MAX_BODY + 1)
    admin.connection.endheaders()
    assert admin.connection.getresponse().status == 413
finally:
    server.kill()
