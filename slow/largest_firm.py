#!/usr/bin/env python3
"""Times each route that counts, on a firm with as many grants as the quota allows.

It takes several minutes. Run it in an empty folder, with PROGRAM and PORT set.
"""
import sys
import time
from multiprocessing import Pool
from pathlib import Path

sys.path.insert(0, str(Path(__file__).resolve().parent.parent / "test"))
from service import Client, add_firm, log_in_staff, start

FEEDS = [f"f{number}" for number in range(500)]
VENDORS = ["wire", "tape", "beam"]
PEOPLE = 90_000  # Each has three logins, and five grants that come to two charges.
BUSY_LOGINS = 50  # These are one more person's, and have 1,000 grants each.
WORKERS = 16


def add_login(admin, firm, vendor, name, person, feeds):
    details = {"vendor": vendor, "name": name, "holder": {"person": person}}
    login = f"{firm}/logins/" + admin.call("POST", f"{firm}/logins", details)["id"]
    for feed in feeds:
        details = {"feed": feed, "first_day": "2020-01-01", "term_ends": "2998-12-01"}
        admin.call("POST", f"{login}/grants", details)
    return login


def add_person(admin, firm, name):
    return admin.call("POST", f"{firm}/people", {"reference": name, "name": name})["id"]


def fill(token, firm, busy_person, worker):
    admin = Client(token)
    for number in range(worker, PEOPLE, WORKERS):
        person = add_person(admin, firm, str(number))
        for vendor, feeds in zip(VENDORS, [["f0", "f1"], ["f1", "f2"], ["f3"]]):
            add_login(admin, firm, vendor, str(number), person, feeds)
    return [
        add_login(admin, firm, "wire", f"busy{number}", busy_person, FEEDS * 2)
        for number in range(worker, BUSY_LOGINS, WORKERS)
    ]


def all_items(admin, path):
    began = time.monotonic()
    for page in admin.pages(path):
        yield from page
    print(f"{time.monotonic() - began:6.2f} s  read all of {path.split('/', 3)[3]}", flush=True)


def all_grants(admin, firm):
    return [grant["id"] for login in all_items(admin, f"{firm}/logins") for grant in login["grants"]]


def main():
    server = start()
    try:
        staff = log_in_staff()
        for feed in FEEDS:
            staff.call("PUT", f"/feeds/{feed}", {"name": feed})
        for vendor in VENDORS:
            staff.call("PUT", f"/vendors/{vendor}", {"name": vendor})
        rules = {"contains": {"f0": ["f1"]}, "bundles": [{"code": "pair", "feeds": ["f2", "f3"]}]}
        staff.call("PUT", "/rules/2020-01", rules)
        admin, firm = add_firm(staff, "acme", "2020-01")
        busy_person = add_person(admin, firm, "busy")
        with Pool(WORKERS) as pool:
            jobs = [(admin.token, firm, busy_person, worker) for worker in range(WORKERS)]
            busy_login = pool.starmap(fill, jobs)[0][0]

        admin = Client(admin.token)
        total = 2 * PEOPLE + 498
        future = f"{firm}/months/2999-01"
        assert admin.timed("count", "GET", future)["total"] == total
        admin.timed("list access", "GET", f"{future}/access")
        admin.timed("list savings, from the busy person on", "GET", f"{future}/savings")
        assert sum(1 for _ in all_items(admin, f"{future}/access")) == 500_000
        assert sum(1 for _ in all_items(admin, f"{future}/savings")) == total
        everyone = admin.timed("preview an empty list", "POST", f"{firm}/lists/wire/2020-01/preview", {"logins": []})
        assert len(everyone["cut"]) == 2 * PEOPLE + 1_000 * BUSY_LOGINS
        grant = admin.call("GET", busy_login)["grants"][0]["id"]
        admin.timed("what if", "POST", f"{future}/what-if", {"withdraw": [grant]})
        everything = {"withdraw": all_grants(admin, firm)}
        outcome = admin.timed("what if it all went", "POST", f"{future}/what-if", everything)
        assert len(everything["withdraw"]) == 500_000 and outcome["change"]["total"] == -total
        in_term = f"{firm}/months/2998-12"
        assert admin.timed("list savings in a term", "GET", f"{in_term}/savings")["items"] == []
        outcome = admin.timed("what if it all went in a term", "POST", f"{in_term}/what-if", everything)
        assert outcome["after"]["total"] == total
        for month in range(1, 13):
            admin.timed("close", "POST", f"{firm}/declarations", {"month": f"2020-{month:02}"})
        admin.timed("correct a year", "POST", f"{busy_login}/holders", {"holder": "program"})
        declaration = admin.call("GET", f"{firm}/declarations/2020-12")
        assert declaration["declared"]["total"] == total
        assert declaration["corrected"] == admin.call("GET", f"{firm}/months/2020-12")
        assert declaration["adjusted"]["total"] == 498

        # The firm has all of its grants, so this list only fits because it deletes as many as it adds.
        feeds = lambda number: ["f4" if number < 10_000 else "f3"]
        logins = [{"name": str(number), "feeds": feeds(number)} for number in range(PEOPLE)]
        loaded = admin.timed("load a list", "PUT", f"{firm}/lists/beam/2020-01", {"logins": logins})
        assert len(loaded["granted"]) == 10_000 and len(loaded["adjusted"]) == 12
        declaration = admin.call("GET", f"{firm}/declarations/2020-12")
        assert declaration["corrected"] == admin.call("GET", f"{firm}/months/2020-12")
        print(*[line for line in open(f"/proc/{server.pid}/status") if line.startswith("VmHWM")])
    finally:
        server.kill()


if __name__ == "__main__":
    main()
