#!/usr/bin/env python3
"""Runs the built server with large collections, whose ledgers are all checked as they're loaded."""
from run import Desk, day


def lent_books():
    """A library of books with long rolling periods, each of which is promised for three months."""
    with Desk() as desk:
        for n in range(100):
            desk.send(f"BOOK lent-{n} 1000000 100 50 300")
            desk.send(f"LOAN lent-{n} {day(400)} {day(490)} 50 7 tate")

    with Desk() as desk:
        desk.send("OBJECTS", "OK 100 objects")


lent_books()
