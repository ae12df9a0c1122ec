#!/usr/bin/env python3
"""Follows `next` through the access and savings of large firms."""
import time

from service import add_firm, cpu_seconds, log_in_staff, start

MONTH = "months/2099-02"


def read_all(admin, path, seconds):
    """Yields the list's items, and fails once they've taken the server that long."""
    began, spent = time.monotonic(), cpu_seconds(server)
    for page in admin.pages(path):
        assert cpu_seconds(server) - spent < seconds, f"{path} takes over {seconds:.1f} s"
        yield from page
    print(f"{time.monotonic() - began:6.2f} s  {path.split('/', 3)[3]}", flush=True)


def person(number):
    return {"reference": f"E{number}", "name": "Di"}


def load(admin, firm, vendor, feeds, size, holder):
    logins = [{"name": f"u{at}", "feeds": list(feeds), "holder": holder(at)} for at in range(size)]
    admin.call("PUT", f"{firm}/lists/{vendor}/2026-09", {"logins": logins})


server = start()
try:
    staff = log_in_staff()
    for path in [f"/feeds/{feed}" for feed in "abcde"] + ["/vendors/wire", "/vendors/tape", "/vendors/beam"]:
        staff.call("PUT", path, {"name": "A name"})

    admin, firm = add_firm(staff, "acme", "2026-09")
    for vendor, feeds in [("wire", "ab"), ("tape", "bc"), ("beam", "de")]:
        load(admin, firm, vendor, feeds, 80_000, person)
    assert admin.call("GET", f"{firm}/{MONTH}")["total"] == 400_000
    grants = [item["grant"] for item in read_all(admin, f"{firm}/{MONTH}/access", 20)]
    assert len(grants) == len(set(grants)) == 480_000
    changes = [item["change"]["total"] for item in read_all(admin, f"{firm}/{MONTH}/savings", 20)]
    assert changes == [-1] * 400_000

    # Whoever holds the logins, eight times as many take about eight times as long, and not 64. Each
    # list of the larger firm is allowed eight times what all of the smaller one's took.
    holders = {
        "people": person,
        "programs": lambda at: "program",
        "terminals": lambda at: "terminal",
        "unlinked": lambda at: None,
        "mixed": lambda at: [person(at // 20), "program", "terminal", None][at % 4],
    }
    for kind, holder in holders.items():
        seconds = 20
        for size in [5_000, 40_000]:
            admin, firm = add_firm(log_in_staff(), f"{kind}{size}", "2026-09")
            load(admin, firm, "wire", "abc", size, holder)
            spent = cpu_seconds(server)
            assert sum(1 for _ in read_all(admin, f"{firm}/{MONTH}/access", seconds)) == 3 * size
            savings = sum(1 for _ in read_all(admin, f"{firm}/{MONTH}/savings", seconds))
            assert savings == admin.call("GET", f"{firm}/{MONTH}")["total"]
            assert not list(read_all(admin, f"{firm}/months/2026-08/access", seconds))
            seconds = 8 * (cpu_seconds(server) - spent) + 1
finally:
    server.kill()
