#!/usr/bin/env python3
"""The slowest requests that the limits allow. Run it in an empty folder, with PROGRAM and PORT set."""
import pathlib
import sys

sys.path.insert(0, str(pathlib.Path(__file__).resolve().parent.parent / "test"))
from support.desk import Desk, day


def largest_hopeless_exhibition(desk):
    """Ten years, in which 100 cases compete for 100 objects that are soon spent."""
    names = [f"print-{n}" for n in range(100)]
    for name in names:
        desk.send(f"OBJECT {name} 15000 3 30-50")
    desk.send(f"HOURS {day(0)} {day(3652)} 0,7,7,7,9,7,5")
    desk.send(f"PROPOSE hopeless {day(0)} {day(3652)}")
    for n in range(100):
        desk.send(f"CASE case-{n} 30,40,50")
        desk.send(f"LIST hopeless case-{n} " + " ".join(names))
    desk.send("PLAN hopeless", "ERR gaps")
    desk.send("CHANGEOVERS hopeless 80 any")
    desk.send("PLAN hopeless", "ERR gaps")


def largest_matching(desk, name, first, hours):
    """Ten years, in which half of the cases prefer the only object that the other half can keep."""
    dates = f"{day(first)} {day(first + 3652)}"
    desk.send(f"HOURS {dates} {hours}")
    desk.send(f"PROPOSE {name} {dates}")
    others = [f"{name}-frail-{n}" for n in range(190)]
    for other in others:
        desk.send(f"OBJECT {other} 210 100 30-50")
        if hours == 0:
            desk.send(f"LOAN {other} {dates} 0 0 tate")
    for n in range(100):
        desk.send(f"OBJECT {name}-{n} 100000000 100 30-50")
    for n in range(50):
        desk.send(f"LIST {name} case-{n} {name}-{n + 50} {name}-{n}")
        desk.send(f"LIST {name} case-{n + 50} {' '.join(others)} {name}-{n + 50}")
    desk.plan_and_confirm(name)


def longest_backtracking(desk):
    """Ten years and 100 ordinary cases, in which every order fails, but only in the last days."""
    desk.send(f"PROPOSE orders {day(0)} {day(3652)}")
    desk.send("CHANGEOVERS orders 2 any")
    for n in range(100):
        names = [f"order-{n}-{place}" for place in range(5)]
        desk.send(f"OBJECT {names[0]} 600 1 30-50")
        for name in names[1:]:
            desk.send(f"OBJECT {name} 100000000 1 30-50")
            for first in range(3620, 3650, 6):
                desk.send(f"LOAN {name} {day(first)} {day(first)} 0 0 tate")
        desk.send(f"LIST orders case-{n} " + " ".join(names))
    desk.send("PLAN orders", "ERR gaps")


def most_books_under_rules(desk):
    """Ten years and 5,000 books, each of which lasts only if its pages are turned early."""
    desk.send(f"PROPOSE pairs {day(0)} {day(3652)}")
    desk.send("CHANGEOVERS pairs 900 any")
    for n in range(100):
        names = [f"pair-{n}-{place}" for place in range(50)]
        for name in names:
            desk.send(f"BOOK {name} 168000 5 30-50 2")
        desk.send(f"LIST pairs case-{n} " + " ".join(names))
    desk.send("PLAN pairs")
    desk.send("LIST pairs case-0 print-0")
    desk.send("PLAN pairs", "ERR gaps")


def slowest_plan(desk):
    """Ten years, in which a case lists 9,000 worn openings, and an object that another prefers."""
    for n in range(27):
        desk.send(f"OBJECT vase-{n} 100000000 1 50")
    desk.send(f"HOURS {day(0)} {day(3652)} 7")
    desk.send(f"PROPOSE slowest {day(0)} {day(3652)}")
    desk.send("CHANGEOVERS slowest 1200 any")
    books = [f"tome-{n}" for n in range(9)]
    for book in books:
        desk.send(f"BOOK {book} 600000 10 50 1000")
        desk.send(f"LOAN {book} {day(3653)} {day(7305)} 20 7 tate")
    desk.send("LIST slowest case-0 vase-0 vase-1")
    desk.send(f"LIST slowest case-1 {' '.join(books)} vase-0")
    desk.send("PLAN slowest")


def book_after_hopeless_ones(desk):
    """One case's 400 books use up the backtracking, and another's needs its frail opening first."""
    desk.send(f"HOURS {day(4000)} {day(7651)} 7")
    desk.send(f"PROPOSE late {day(4000)} {day(7651)}")
    desk.send("CHANGEOVERS late 2 any")
    books = [f"thin-{n}" for n in range(400)]
    for book in books:
        desk.send(f"BOOK {book} 32000 1 50 4")
    desk.send("BOOK psalter 700000 10 50 2")
    desk.send(f"LOAN psalter/2 {day(7652)} {day(9630)} 50 7 tate")
    desk.send(f"LIST late case-0 {' '.join(books)} vase-0")
    desk.send("LIST late case-1 psalter")
    for n in range(2, 27):
        desk.send(f"LIST late case-{n} vase-{min(n + 1, 26)} vase-{n}")
    desk.send("PLAN late")


def largest_book(desk):
    """A thousand openings, all lit for the whole calendar, with the longest rolling period."""
    desk.send("BOOK atlas 1000000000 100 1-100000 1000")
    desk.send(f"SHOWN atlas 1800-01-01 {day(-40)} 100000 24 hall")
    desk.send(f"LOAN atlas {day(0)} 2299-12-31 100000 24 tate", "ERR light")
    desk.send("ERASE atlas 1800-01-01")
    desk.send(f"SHOWN atlas 1800-01-01 {day(-40)} 50 24 hall")
    desk.send(f"LOAN atlas {day(0)} 2299-12-31 50 24 tate")
    assert len(desk.send("LIGHT atlas")) == 1002


def costliest_relight(desk):
    """Ten years and 60,000 stints, one of a book whose 1,000 openings are then lent until 2299."""
    desk.send(f"HOURS {day(12000)} {day(15652)} 1")
    desk.send(f"PROPOSE turns {day(12000)} {day(15652)}")
    for n in range(100):
        desk.send(f"BOOK turns-{n} 200 1 30-50 {1000 if n == 0 else 90}")
        desk.send(f"CASE turns-{n} 30,50")
        desk.send(f"LIST turns turns-{n} turns-{n}")
    desk.plan_and_confirm("turns")
    desk.send("REVISE turns-0 1000000000 100 30-50")
    desk.send(f"LOAN turns-0 {day(16000)} 2299-12-31 50 7 tate")
    desk.send(f"RELIGHT turns turns-0 {day(12001)} 50")


def costliest_ledgers(desk):
    """The store checks all of these in one go when it compacts, as part of someone's command."""
    for n in range(3):
        desk.send(f"BOOK codex-{n} 1000000000 1 50 1000")
        for opening in range(1, 1001):
            desk.send(f"SHOWN codex-{n}/{opening} {day(-40 - opening)} {day(-40 - opening)} 50 7 hall")
    for n in range(3):
        desk.send(f"LOAN codex-{n} {day(0)} 2299-12-31 50 7 tate")
    for hours in range(24):
        desk.send(f"HOURS 2100-01-01 2299-12-31 {hours}")


with Desk() as desk:
    largest_hopeless_exhibition(desk)
    longest_backtracking(desk)
    most_books_under_rules(desk)
    slowest_plan(desk)
    book_after_hopeless_ones(desk)
    largest_matching(desk, "lit", first=4000, hours=7)
    largest_matching(desk, "dark", first=8000, hours=0)
    largest_book(desk)
    costliest_relight(desk)
    costliest_ledgers(desk)

with Desk() as desk:
    desk.send("DIARY atlas", "OK 2 bookings")
