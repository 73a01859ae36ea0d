#!/usr/bin/env python3
"""Checks that the built program, $PROGRAM, prints every character that a range file may have in a name.

The Python module and src/ranges.stet each have a rule for names. If the second were the stricter, a
row would load, and then each of its cards would get error=bad_answer.
"""
import csv
import os
import subprocess
import sys
from pathlib import Path

printable = "".join(filter(str.isprintable, map(chr, range(sys.maxunicode + 1))))

# Eleven characters can't be too many digits.
names = [f"<{printable[at : at + 11]}>" for at in range(0, len(printable), 11)]

Path("ranges").mkdir()
with open("ranges/names.csv", "w", encoding="utf-8", newline="") as file:
    writer = csv.writer(file)
    writer.writerow(["start", "end", "product", "country", "commercial"])
    writer.writerows([f"{index:06}", f"{index:06}", name, "US", "no"] for index, name in enumerate(names))

result = subprocess.run(
    [os.environ["PROGRAM"], "--program", "general"],
    env=dict(os.environ, CARD_RANGES="ranges"),
    input="".join(f"{index:06}000000\n" for index in range(len(names))),
    capture_output=True,
    encoding="utf-8",
)
assert (result.returncode, result.stderr) == (0, ""), result.stderr
assert result.stdout.splitlines() == [
    f"product={name}\tcountry=US\tcommercial=no\tfee_class=consumer" for name in names
]
