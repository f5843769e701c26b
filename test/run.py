#!/usr/bin/env python3
"""Runs the built server on real sockets: a kill, a second copy, and the largest exhibition."""
import subprocess

from support.desk import COMMAND, Desk, day


def largest_exhibition(desk):
    """Ten years, 100 cases and 10,000 openings, each of which lasts for a few days a year."""
    desk.send(f"PROPOSE decade {day(0)} {day(3652)}")
    for n in range(100):
        desk.send(f"CASE case-{n} " + ",".join(str(lux) for lux in range(1, 101)))
        desk.send(f"BOOK book-{n} 1000 1 30-50 100")
        desk.send(f"LIST decade case-{n} book-{n}")
    desk.send("LIST decade case-0 book-0 book-1/1", "ERR full")
    return desk.plan_and_confirm("decade")


def dim_one_day(desk, calendar):
    """Splits a stint of the largest exhibition, and returns its new calendar."""
    desk.send(f"RELIGHT decade case-99 {day(3652)} 51", "ERR light")
    stints = [row.split() for row in desk.send("DIARY book-99")[1:-1]]
    last = next(last for first, last, _, lux, *_ in reversed(stints) if first != last and lux != "30")
    relit = desk.send(f"RELIGHT decade case-99 {last} 30")
    assert len(relit) == len(calendar) + 1, "the calendar didn't gain just one line"
    return relit


def most_rules_and_pins(desk):
    """Gives the largest exhibition 1,000 pins, and as many dates as fit on a line."""
    ruled_out = " ".join(f"-{day(5 * n)}" for n in range(680))
    desk.send(f"CHANGEOVERS decade 3 any {ruled_out}")
    for n in range(1000):
        first = 7 * (n // 2)
        item = f"book-{n % 100}/{1 + n // 100}"
        desk.send(f"PIN decade case-{n % 100} {item} {day(first)} {day(first + 1)} 50")
    desk.send(f"PIN decade case-0 book-0/1 {day(3652)} {day(3652)} 50", "ERR full")
    return desk.plan_and_confirm("decade")


with Desk() as desk:
    desk.send(f"HOURS {day(0)} 2299-12-31 0,7,7,7,9h30,7,5")
    desk.send("HOURS 1800-01-01 2299-12-31")
    calendar = dim_one_day(desk, largest_exhibition(desk))
    desk.send(f"HOURS {day(0)} {day(3652)} 0,7,7,7,9,7,5")
    desk.send(f"HOURS {day(0)} {day(3652)} 24", "ERR light")
    assert subprocess.run(COMMAND, timeout=60).returncode == 3, "a second copy opened the data"

with Desk() as desk:
    assert desk.send("CALENDAR decade") == calendar, "the calendar didn't survive a kill"
    desk.send("CANCEL decade")
    desk.send("DIARY book-0", "OK 0 bookings")
    calendar = most_rules_and_pins(desk)
    rules = desk.send("CHANGEOVERS decade", "OK shortest 3, on any -")

with Desk() as desk:
    assert desk.send("CALENDAR decade") == calendar, "the pinned calendar didn't survive a kill"
    assert desk.send("CHANGEOVERS decade") == rules, "the rules didn't survive a kill"
    desk.send("PINS decade", "OK 1,000 pins")
    desk.server.terminate()
    assert desk.server.wait(30) == 0, "it didn't stop cleanly"
