#!/usr/bin/env python3
"""Changes on each side of the 1 GiB limit, which take 4 GB of memory. Run it like extremes.py."""
import pathlib
import sys

sys.path.insert(0, str(pathlib.Path(__file__).resolve().parent.parent / "test"))
from support.desk import Desk
from support.many_objects import OBJECTS, RUN, add_histories, plan

with Desk() as desk:
    plan(desk)
    add_histories(desk, "1871-01-01", "2015-12-31")
    calendar = desk.send("CONFIRM e 1")

with Desk() as desk:
    assert desk.send("CALENDAR e") == calendar, "the calendar didn't survive a kill"
    desk.send(f"HOURS {RUN} 6")
    add_histories(desk, "1861-01-01", "1870-12-31")
    for line in ["CANCEL e", f"HOURS {RUN} 5"]:
        desk.send(line, "ERR full: that change is too large to save: it would rewrite over 1 GiB")

    for names in OBJECTS.values():
        for name in names:
            desk.send(f"ERASE {name} 1861-01-01")
    desk.send("CANCEL e", "OK e is a proposal again")
