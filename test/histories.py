#!/usr/bin/env python3
"""Runs the built server on the largest exhibition, whose objects have long histories."""
import shutil

from run import Desk, day

RUN = f"{day(0)} {day(3651)}"
OBJECTS = {f"c{case}": [f"o{case}-{n}" for n in range(1, 101)] for case in range(1, 101)}


def plan(desk):
    """Ten years, in which each object lasts for 37 days."""
    desk.send(f"HOURS {RUN} 7")
    desk.send(f"PROPOSE e {RUN}")
    for case, names in OBJECTS.items():
        desk.send(f"CASE {case} 50")
        for name in names:
            desk.send(f"OBJECT {name} 12950 10 50")
        desk.send(f"LIST e {case} {' '.join(names)}")
    desk.send("PLAN e", "OK to reserve this, send CONFIRM e 1")


def add_histories(desk, first="2006-01-01", last="2015-12-31"):
    for names in OBJECTS.values():
        for name in names:
            desk.send(f"SHOWN {name} {first} {last} 50 7 hall")


def change_everything(histories_come_first):
    with Desk() as desk:
        plan(desk)
        if histories_come_first:
            add_histories(desk)
        calendar = desk.send("CONFIRM e 1", "OK e is confirmed")
        if not histories_come_first:
            add_histories(desk)

    with Desk() as desk:
        assert desk.send("CALENDAR e") == calendar, "the calendar didn't survive a kill"
        desk.send(f"HOURS {RUN} 6")
        desk.send("CANCEL e", "OK e is a proposal again")
        assert desk.send("LIGHT o1-1")[1].split()[1:3] == ["1278200", "0"]

    shutil.rmtree("data")


def run_short_of_memory():
    """The records fit in 300 MB, but a change to all of them doesn't."""
    with Desk() as desk:
        plan(desk)
        add_histories(desk)

    with Desk(STET_MEMORY="300M") as desk:
        desk.send("CONFIRM e 1", "ERR full: that change is too large to save")
        desk.send("DIARY o1-1", "OK 1 booking")
        desk.send("CASE spare 50")

    with Desk() as desk:
        desk.send("CALENDAR e", "ERR missing")
        desk.send("CONFIRM e 1")

    shutil.rmtree("data")


if __name__ == "__main__":
    change_everything(histories_come_first=True)
    change_everything(histories_come_first=False)
    run_short_of_memory()
