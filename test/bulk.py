#!/usr/bin/env python3
"""Accepts the sure pairs of 100,000 records with one key, resumes, and undoes that.

One catalog is all small clusters. The other is two huge ones, which a pair that isn't sure lies
between, so that the next screen has to look for a mismatch across them.
"""
import contextlib
import csv
import json
import sys
import time

sys.dont_write_bytecode = True
from terminal import Terminal

RECORDS = 100_000

# This leaves room for a slow machine. Comparing clusters record by record would take many minutes.
MAX_SECONDS = 30


@contextlib.contextmanager
def timed(what):
    start = time.monotonic()
    yield
    seconds = time.monotonic() - start
    print(f"{what} took {seconds:.1f} s")
    assert seconds < MAX_SECONDS


def check(name, descriptions, part_count):
    with open(f"{name}.csv", "w", newline="") as file:
        csv.writer(file).writerows([["sku", "name"], *([f"P{at}", text] for at, text in enumerate(descriptions))])

    program = Terminal(f"{name}.csv")
    program.wait_for("SURE")
    with timed(f"{name}: accepting and saving a clean copy"):
        program.finish("asq")
    with open(f"reviews/{name}/clean-1/catalog.csv", newline="") as file:
        assert len(list(csv.DictReader(file))) == part_count

    with timed(f"{name}: resuming"):
        program = Terminal(f"{name}.csv")
        program.wait_for("Resumed")
    with timed(f"{name}: undoing"):
        program.finish("uq")
    with open(f"reviews/{name}/review.json") as file:
        assert json.load(file)["steps"] == []


sizes = [f"M{3 + at % 50}x{5 + at // 50}" for at in range(RECORDS // 2)]
check("pairs", [f"Hex bolt zinc {size}" for size in sizes] + [f"BLT HX {size} ZN" for size in sizes], RECORDS // 2)
check("copies", ["Hex bolt M8x40 zinc", "Hex bolt M8x40"] * (RECORDS // 2), 2)
