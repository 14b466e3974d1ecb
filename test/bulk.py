#!/usr/bin/env python3
"""Accepts the sure pairs of 100,000 records with one key, resumes, and undoes that.

One catalog is all small clusters. Another is two huge ones, which a pair that isn't sure lies
between, so that the next screen has to look for a mismatch across them. In the last two, every
record has the same description, and only a size or a maker's number tells the parts apart.
"""
import contextlib
import csv
import json
import sys
import time

sys.dont_write_bytecode = True
from terminal import Terminal

RECORDS = 100_000

# This leaves room for a slow machine. Comparing clusters record by record would take many minutes.
MAX_SECONDS = 30


@contextlib.contextmanager
def timed(what):
    start = time.monotonic()
    yield
    seconds = time.monotonic() - start
    print(f"{what} took {seconds:.1f} s")
    assert seconds < MAX_SECONDS


def check(name, rows, part_count, headings="name"):
    with open(f"{name}.csv", "w") as file:
        file.writelines([f"sku,{headings}\n", *(f"P{at},{row}\n" for at, row in enumerate(rows))])

    program = Terminal(f"{name}.csv")
    program.wait_for("SURE")
    with timed(f"{name}: accepting and saving a clean copy"):
        program.finish("asq")
    with open(f"reviews/{name}/clean-1/catalog.csv", newline="") as file:
        assert len(list(csv.DictReader(file))) == part_count

    with timed(f"{name}: resuming"):
        program = Terminal(f"{name}.csv")
        program.wait_for("Resumed")
    with timed(f"{name}: undoing"):
        program.finish("uq")
    with open(f"reviews/{name}/review.json") as file:
        assert json.load(file)["steps"] == []


sizes = [f"M{3 + at % 50}x{5 + at // 50}" for at in range(RECORDS // 2)]
check("pairs", [f"Hex bolt zinc {size}" for size in sizes] + [f"BLT HX {size} ZN" for size in sizes], RECORDS // 2)
check("repeats", ["Hex bolt M8x40 zinc", "Hex bolt M8x40"] * (RECORDS // 2), 2)

rings = [f"{name},{size}" for name in ("O-ring NBR black", "Black NBR O-ring") for size in range(RECORDS // 2)]
check("variants", rings, RECORDS // 2, "name,Size mm")

# The rows with no number are sure with all of the others, and have to end up with just one pair.
bearings = [f"Ball bearing 6204,K{number}" for number in range(RECORDS // 4)] * 2
check("numbers", ["Ball bearing 6204,"] * (RECORDS // 2) + bearings, RECORDS // 4, "name,MPN")
