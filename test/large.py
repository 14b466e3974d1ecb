#!/usr/bin/env python3
"""Ranks a catalog of 100,000 records, answers some pairs, saves a clean copy, and carries it over.

One part in ten is entered twice in different words, far apart in the file. All of those should be
likely matches at least, and nothing else should. They should be sure, unless they turn on a guess
between two words that the program doesn't know.
"""
import csv
import itertools
import random
import sys
import time

sys.dont_write_bytecode = True
from terminal import END, ENTER, Terminal

RECORDS = int(sys.argv[1]) if len(sys.argv) > 1 else 100_000
ANSWERS = 200

heads = [("Hex", "HX"), ("Socket", "SKT"), ("Flange", "FLNG"), ("Carriage", "CARRAIGE"), ("Eye", "EYE")]
items = [("bolt", "BLT"), ("screw", "SCR"), ("stud", "STUD"), ("rivet", "RIVET")]
materials = [("zinc", "ZN"), ("stainless", "SS"), ("brass", "BRS"), ("nylon", "NYL")]
kinds = list(itertools.product(heads, items, materials, range(3, 43), range(5, 5 + RECORDS // 1000)))

rng = random.Random(1)
rows = []
guessed = 0
for part, (head, item, material, thread, length) in enumerate(rng.sample(kinds, RECORDS * 10 // 11)):
    rows.append([f"A{part}", f"{head[0]} {item[0]}, {material[0]}, M{thread} x {length}"])
    if part % 10 == 0:
        rows.append([f"B{part}", f"{item[1]} {head[1]} M{thread}x{length} {material[1]}"])
        guessed += head[0] in ("Flange", "Carriage")
rng.shuffle(rows)
with open("large.csv", "w", newline="") as file:
    csv.writer(file).writerows([["Part number", "Description"], *rows])

duplicates = sum(number.startswith("B") for number, _ in rows)
for min_score, count in ("90", duplicates - guessed), ("70", duplicates):
    strict = Terminal("large.csv", "--min-score", min_score)
    strict.wait_for(f"{count:,} to review")
    strict.finish("q")

start = time.monotonic()
program = Terminal("large.csv")
program.wait_for("SURE")
ranked = time.monotonic()
program.finish("y" * ANSWERS + f"l{END}c{ENTER}sq")
print(f"ranked in {ranked - start:.1f} s, and the rest took {time.monotonic() - ranked:.1f} s")

with open("reviews/large/clean-1/part-map.csv", newline="") as file:
    part_map = list(csv.DictReader(file))
assert len(part_map) == len(rows)
assert sum(entry["outcome"] == "merged" for entry in part_map) == ANSWERS
assert all(entry["old_part_number"][1:] == entry["surviving_part_number"][1:] for entry in part_map)

# The next export overwrites this one, with prices, and with its columns and rows in another order.
with open("large.csv", "w", newline="") as file:
    priced = [[rng.randrange(1000) / 100, text, number] for number, text in reversed(rows)]
    csv.writer(file).writerows([["Price", "Description", "Part number"], *priced])

start = time.monotonic()
program = Terminal("large.csv", "--from", "reviews/large", "--folder", "next")
program.wait_for("Carried")
print(f"carried over and ranked in {time.monotonic() - start:.1f} s")
program.finish("sq")

with open("next/carry-over.txt") as file:
    assert file.read() == f"Carried {ANSWERS}, to ask again 0, dropped 0.\n"
with open("next/clean-1/part-map.csv", newline="") as file:
    survivors = [entry["surviving_part_number"] for entry in csv.DictReader(file)]
assert survivors == [entry["surviving_part_number"] for entry in reversed(part_map)]
