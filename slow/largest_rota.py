#!/usr/bin/env python3
"""Loads a list into a closed month of 1,000 desks, whose people move round in teams of 100.

It takes a few minutes. Run it in an empty folder, with PROGRAM and PORT set.
"""
import sys
import time
from pathlib import Path

sys.path.insert(0, str(Path(__file__).resolve().parent.parent / "test"))
from rota import YEAR, desk_list, expect_a_to_become_f, firm_with_rota
from service import start


def main():
    server = start()
    try:
        admin, firm = firm_with_rota("acme", teams=10, team_size=100)
        began = time.monotonic()
        reply = admin.timed("load December", "PUT", f"{firm}/lists/wire/2026-12", desk_list(1_000, "bcdef"))
        assert time.monotonic() - began < 5
        expect_a_to_become_f(reply, 1_000, YEAR[-1:])
        corrected = admin.call("GET", f"{firm}/declarations/2026-12")["corrected"]
        assert corrected == admin.call("GET", f"{firm}/months/2026-12")
    finally:
        server.kill()


if __name__ == "__main__":
    main()
