#!/usr/bin/env python3
"""Checks what changes of holder add to a load, for teams of several sizes.

These firms have a tenth of the desks in slow/largest_rota.py, and get about a tenth of the time.
"""
from rota import YEAR, desk_list, expect_a_to_become_f, firm_with_rota
from service import cpu_seconds, log_in_staff, start

DESKS = 100


def main():
    server = start()
    try:
        for team_size in [2, 25, 100]:
            admin, firm = firm_with_rota(f"teams{team_size}", DESKS // team_size, team_size)
            for month in ["2027-01", "2026-12", "2026-10", "2026-01"]:
                closed = [it for it in YEAR if it >= month]
                path, spent = f"{firm}/lists/wire/{month}/preview", cpu_seconds(server)
                reply = admin.timed(f"teams of {team_size}, from {month}", "POST", path, desk_list(DESKS, "bcdef"))
                spent = cpu_seconds(server) - spent
                assert spent < 0.3 + 0.2 * len(closed), f"{spent:.2f} s for {len(closed)} closed months"
                expect_a_to_become_f(reply, DESKS, closed)

        # It's slowest if each desk gains a feed that no other has, since all its users then do.
        staff, own_feeds = log_in_staff(), desk_list(DESKS, "abcde")
        for entry in own_feeds["logins"]:
            staff.call("PUT", f"/feeds/{entry['name']}", {"name": "A name"})
            entry["feeds"].append(entry["name"])
        spent = cpu_seconds(server)
        reply = admin.timed("a feed for each desk", "PUT", f"{firm}/lists/wire/2026-12", own_feeds)
        assert cpu_seconds(server) - spent < 1
        assert reply["change"]["total"] == 23 * DESKS  # December's weekdays
    finally:
        server.kill()


if __name__ == "__main__":
    main()
