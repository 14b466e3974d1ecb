#!/usr/bin/env python3
"""Reviews part of the sample in two sittings, and checks the clean copy against the original."""
import csv
import sys

sys.dont_write_bytecode = True
from terminal import Terminal

FOLDER = "reviews/made-up-sample"


def rows(name):
    with open(f"{FOLDER}/{name}", newline="") as file:
        return list(csv.DictReader(file))


first = Terminal("--sample")
first.wait_for("SURE")
original = rows("sample.csv")
first.finish("yyynpyuq")

second = Terminal("--sample")
second.wait_for("Resumed")
second.finish("yysq")

clean, part_map = rows("clean-1/catalog.csv"), rows("clean-1/part-map.csv")
assert rows("sample.csv") == original
assert len(clean) == len(original) - 5
assert [entry["old_part_number"] for entry in part_map] == [row["Part number"] for row in original]
for entry in part_map:
    assert clean[int(entry["clean_row"]) - 2]["Part number"] == entry["surviving_part_number"]
