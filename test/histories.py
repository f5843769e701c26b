#!/usr/bin/env python3
"""Runs the built server on the largest exhibition, whose objects have long histories."""
import shutil

from support.desk import Desk
from support.many_objects import RUN, add_histories, plan


def change_everything(histories_come_first):
    with Desk() as desk:
        plan(desk)
        if histories_come_first:
            add_histories(desk)
        calendar = desk.send("CONFIRM e 1", "OK e is confirmed")
        if not histories_come_first:
            add_histories(desk)

    with Desk() as desk:
        assert desk.send("CALENDAR e") == calendar, "the calendar didn't survive a kill"
        desk.send(f"HOURS {RUN} 6")
        desk.send("CANCEL e", "OK e is a proposal again")
        assert desk.send("LIGHT o1-1")[1].split()[1:3] == ["1278200", "0"]

    shutil.rmtree("data")


def run_short_of_memory():
    """The records fit in 300 MB, but a change to all of them doesn't."""
    with Desk() as desk:
        plan(desk)
        add_histories(desk)

    with Desk(STET_MEMORY="300M") as desk:
        desk.send("CONFIRM e 1", "ERR full: that change is too large to save")
        desk.send("DIARY o1-1", "OK 1 booking")
        desk.send("CASE spare 50")

    with Desk() as desk:
        desk.send("CALENDAR e", "ERR missing")
        desk.send("CONFIRM e 1")

    shutil.rmtree("data")


change_everything(histories_come_first=True)
change_everything(histories_come_first=False)
run_short_of_memory()
