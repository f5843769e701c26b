#!/usr/bin/env python3
"""Runs the built server with large collections, whose ledgers are all checked as they're loaded."""
import os
import random
import shutil

from support.desk import Desk, day


def lent_books():
    """A library of books with long rolling periods, each of which is promised for three months."""
    with Desk() as desk:
        for n in range(100):
            desk.send(f"BOOK lent-{n} 1000000 100 50 300")
            desk.send(f"LOAN lent-{n} {day(400)} {day(490)} 50 7 tate")

    with Desk() as desk:
        desk.send("OBJECTS", "OK 100 objects")


def processor_seconds():
    """Counts the servers that have ended. Unlike the time of day, it isn't spent on waiting."""
    times = os.times()
    return times.children_user + times.children_system


def seconds_to_keep(years, openings, days_away):
    """Shows and lends 1,000 objects, and restarts. The parameters are the largest to draw."""
    rng = random.Random(1)
    started = processor_seconds()
    with Desk() as desk:
        for n in range(1000):
            name, terms = f"item-{n}", f"1000000 {rng.randint(1, years)} 50"
            count = rng.randint(1, openings)
            desk.send(f"BOOK {name} {terms} {count}" if count > 1 else f"OBJECT {name} {terms}")

            items = [name, f"{name}/{rng.randint(1, count)}"] if count > 1 else [name]
            shown, lent = -100 - rng.randint(0, days_away), rng.randint(0, days_away)
            desk.send(f"SHOWN {rng.choice(items)} {day(shown)} {day(shown + 30)} 50 7 hall")
            desk.send(f"LOAN {rng.choice(items)} {day(lent)} {day(lent + 30)} 50 7 tate")

    with Desk() as desk:
        desk.send("OBJECTS", "OK 1,000 objects")

    shutil.rmtree("data")
    return processor_seconds() - started


def cost_follows_bookings():
    """Days and openings that no booking names mustn't make a ledger slower to save or load."""
    plain = seconds_to_keep(years=1, openings=1, days_away=0)
    for largest in [(100, 1, 0), (1, 1, 80_000), (1, 1000, 0), (100, 1000, 80_000)]:
        seconds = seconds_to_keep(*largest)
        assert seconds <= 3 * plain + 1, f"{largest} took {seconds:.1f} s, against {plain:.1f} s"


cost_follows_bookings()
lent_books()
