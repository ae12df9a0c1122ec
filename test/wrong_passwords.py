#!/usr/bin/env python3
"""Guesses at an old password on the built server, whose waits are real."""
from service import Refusal, add_firm, log_in_staff, start


def guess(client):
    try:
        client.call("POST", "/password", {"old_password": "a wrong guess", "new_password": "a later password"})
    except Refusal as refusal:
        return refusal.args[1]


server = start()
try:
    admin, firm = add_firm(log_in_staff(), "acme", "2026-09")
    statuses = [guess(admin) for _ in range(20)]
    assert statuses[:10] == [403] * 10 and statuses[-1] == 429, statuses
    admin.call("GET", firm)
finally:
    server.kill()
