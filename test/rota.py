"""Sets up a firm whose people move on one desk on each weekday of 2026."""
from datetime import date, timedelta
from multiprocessing import Pool

from service import Client, add_firm, log_in_staff

YEAR = [f"2026-{month:02}" for month in range(1, 13)]
DAYS = [date(2026, 1, 1) + timedelta(days) for days in range(365)]
WEEKDAYS = [str(day) for day in DAYS if day.weekday() < 5]
WORKERS = 16


def desk_list(desks, feeds):
    holder = lambda at: {"reference": f"E{at}", "name": "A trader"}
    return {"logins": [{"name": f"u{at}", "feeds": list(feeds), "holder": holder(at)} for at in range(desks)]}


def pass_round(token, login, team):
    """The first of the team has the login to begin with."""
    admin = Client(token)
    for turn, day in enumerate(WEEKDAYS, 1):
        admin.call("POST", f"{login}/holders", {"holder": team[turn % len(team)], "first_day": day})


def firm_with_rota(name, teams, team_size):
    """Each desk has the feeds a to e, and the year is closed. Returns its administrator and path."""
    staff = log_in_staff()
    for path in [f"/feeds/{feed}" for feed in "abcdef"] + ["/vendors/wire"]:
        staff.call("PUT", path, {"name": "A name"})
    admin, firm = add_firm(staff, name, YEAR[0])
    admin.call("PUT", f"{firm}/lists/wire/{YEAR[0]}", desk_list(teams * team_size, "abcde"))

    jobs = []
    for first in range(0, teams * team_size, team_size):
        searches = [f"{firm}/logins?vendor=wire&name=u{first + at}" for at in range(team_size)]
        logins = [admin.call("GET", search)["items"][0] for search in searches]
        team = [login["first_holder"] for login in logins]
        for at, login in enumerate(logins):
            jobs.append((admin.token, f"{firm}/logins/{login['id']}", team[at:] + team[:at]))
    with Pool(WORKERS) as pool:
        pool.starmap(pass_round, jobs)

    admin = Client(admin.token)
    for month in YEAR:
        admin.call("POST", f"{firm}/declarations", {"month": month})
    return admin, firm


def expect_a_to_become_f(reply, desks, months):
    line = lambda feed, count: {"product": {"feed": feed}, "kind": "person", "count": count}
    change = {"total": 0, "lines": [line("a", -desks), line("f", desks)]}
    assert len(reply["granted"]) == len(reply["withdrawn"]) == desks
    assert reply["change"] == change
    assert reply["adjusted"] == [{"month": month, "change": change} for month in months]
