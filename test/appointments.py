#!/usr/bin/env python3
"""Fills a firm's list of appointments on the built server, and reads it all back."""
from service import Client, add_firm, log_in_staff, start

server = start()
try:
    staff = log_in_staff()
    admin, firm = add_firm(staff, "acme", "2020-01")
    neighbor, other_firm = add_firm(staff, "bell", "2020-01")
    bo, cy = [
        Client().call("POST", "/join", {"name": name, "password": "another password"})["id"]
        for name in ["bob", "cyd"]
    ]

    # With the first administrator, these make 10,000, and leave Bo appointed.
    for turn in range(9_999):
        admin.call(["PUT", "DELETE"][turn % 2], f"{firm}/admins/{bo}", status=204)
    for method, member in [("PUT", cy), ("DELETE", bo)]:
        assert admin.call(method, f"{firm}/admins/{member}", status=409)["error"] == "quota"
    admins = admin.call("GET", firm)["admins"]
    assert bo in admins and cy not in admins

    # The quota doesn't touch a request that changes nothing, another firm, or staff.
    admin.call("PUT", f"{firm}/admins/{bo}", status=204)
    admin.call("DELETE", f"{firm}/admins/{cy}", status=404)
    neighbor.call("PUT", f"{other_firm}/admins/{cy}", status=204)
    staff.call("DELETE", f"{firm}/admins/{bo}", status=204)
    staff.call("PUT", f"{firm}/admins/{cy}", status=204)

    server.kill()
    server.wait()
    server = start()
    admin = Client(admin.token)
    pages = admin.pages(f"{firm}/appointments")
    entries = [(item["member"], item["change"], item["by_staff"]) for page in pages for item in page]
    turns = [(bo, ["appointed", "dismissed"][turn % 2], False) for turn in range(9_999)]
    assert entries[1:] == turns + [(bo, "dismissed", True), (cy, "appointed", True)]
finally:
    server.kill()
