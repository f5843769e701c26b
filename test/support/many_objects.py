"""An exhibition of 10,000 objects, which can be given long histories."""
from .desk import day

RUN = f"{day(0)} {day(3651)}"
OBJECTS = {f"c{case}": [f"o{case}-{n}" for n in range(1, 101)] for case in range(1, 101)}


def plan(desk):
    """Ten years, in which each object lasts for 37 days."""
    desk.send(f"HOURS {RUN} 7")
    desk.send(f"PROPOSE e {RUN}")
    for case, names in OBJECTS.items():
        desk.send(f"CASE {case} 50")
        for name in names:
            desk.send(f"OBJECT {name} 12950 10 50")
        desk.send(f"LIST e {case} {' '.join(names)}")
    desk.send("PLAN e", "OK to reserve this, send CONFIRM e 1")


def add_histories(desk, first="2006-01-01", last="2015-12-31"):
    for names in OBJECTS.values():
        for name in names:
            desk.send(f"SHOWN {name} {first} {last} 50 7 hall")
