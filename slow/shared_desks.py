#!/usr/bin/env python3
"""Runs the built server on a firm whose 600 desk logins have a different holder every day.

It takes several minutes. Run it in an empty folder, with PROGRAM and PORT set.
"""
import random
import sys
from multiprocessing import Pool
from pathlib import Path

sys.path.insert(0, str(Path(__file__).resolve().parent.parent / "test"))
from service import Client, add_firm, log_in_staff, start

FEEDS = [f"london-equities-order-book-{number:03}" for number in range(499)]
DESKS = 600
PEOPLE = 620  # Each of them has a turn at about 30 desks in the month.
PAST, FUTURE = "2020-01", "2999-01"
TERM = "2998-01"  # The grants' terms end on its last day but one.
WORKERS = 16


def add_desk(token, firm, people, desk):
    admin = Client(token)
    details = {"vendor": "wire", "name": f"desk {desk}"}
    login = f"{firm}/logins/" + admin.call("POST", f"{firm}/logins", details)["id"]
    rota = random.Random(desk).sample(people, 31)
    for month in [PAST, TERM, FUTURE]:
        for day, person in enumerate(rota, 1):
            handover = {"holder": {"person": person}, "first_day": f"{month}-{day:02}"}
            admin.call("POST", f"{login}/holders", handover)
    for feed in FEEDS:
        details = {"feed": feed, "first_day": "2020-01-01", "term_ends": f"{TERM}-30"}
        admin.call("POST", f"{login}/grants", details)
    return login


def main():
    server = start()
    try:
        staff = log_in_staff()
        staff.call("PUT", "/vendors/wire", {"name": "Wire"})
        for feed in FEEDS + ["extra"]:
            staff.call("PUT", f"/feeds/{feed}", {"name": feed})
        admin, firm = add_firm(staff, "acme", PAST)
        people = [
            admin.call("POST", f"{firm}/people", {"reference": str(number), "name": "A trader"})["id"]
            for number in range(PEOPLE)
        ]
        with Pool(WORKERS) as pool:
            jobs = [(admin.token, firm, people, desk) for desk in range(DESKS)]
            logins = pool.starmap(add_desk, jobs)

        admin = Client(admin.token)
        total = PEOPLE * len(FEEDS)
        closed = admin.timed("close", "POST", f"{firm}/declarations", {"month": PAST})
        assert closed["declared"]["total"] == total

        late = {"feed": "extra", "first_day": "2020-01-01"}
        admin.timed("correct a day", "POST", f"{logins[0]}/grants", {**late, "last_day": "2020-01-01"})
        assert admin.call("GET", f"{firm}/declarations/{PAST}")["adjusted"]["total"] == 1
        grant = admin.timed("correct the month", "POST", f"{logins[0]}/grants", late)["id"]
        assert admin.call("GET", f"{firm}/declarations/{PAST}")["adjusted"]["total"] == 31
        assert admin.timed("count", "GET", f"{firm}/months/{PAST}")["total"] == total + 31

        future = f"{firm}/months/{FUTURE}"
        listed = admin.timed("list access", "GET", f"{future}/access")["items"]
        assert {item["feed"] for item in listed} >= set(FEEDS)
        outcome = admin.timed("what if", "POST", f"{future}/what-if", {"withdraw": [grant]})
        assert outcome["change"]["total"] == -31
        saving = admin.timed("find savings", "GET", f"{future}/savings")["items"][0]
        plan = {"withdraw": [access["grant"] for access in saving["withdraw"]]}
        assert admin.call("POST", f"{future}/what-if", plan)["change"] == saving["change"]

        # Everyone has a turn at some other desk inside its term, so only the extra feed can go.
        in_term = f"{firm}/months/{TERM}"
        grants = admin.call("GET", logins[0])["grants"]
        plan = {"withdraw": [grant["id"] for grant in grants if grant["last_day"] is None]}
        outcome = admin.timed("what if, in a term", "POST", f"{in_term}/what-if", plan)
        assert outcome["change"]["total"] == -31
        savings = admin.timed("find savings in a term", "GET", f"{in_term}/savings")["items"]
        assert all(access["feed"] == "extra" for saving in savings for access in saving["withdraw"])
    finally:
        server.kill()


if __name__ == "__main__":
    main()
