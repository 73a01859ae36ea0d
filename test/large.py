#!/usr/bin/env python3
"""Runs the built program, $PROGRAM, on a settlement batch with as many ranges as the networks have."""
import os
import random
import subprocess
from pathlib import Path

RANGES, CARDS = 500_000, 100_000
FIRST = 40_000_000_000

# Of each hundred 11-digit prefixes from FIRST, the first half has a range of its own.
Path("ranges").mkdir()
with open("ranges/visa.csv", "w") as file:
    file.write("start,end,product,country,commercial\n4,4,Classic,US,no\n")
    for index in range(RANGES):
        start = FIRST + index * 100
        file.write(f"{start},{start + 49},Fleet {index},GB,yes\n")

rng = random.Random(1)
cards, expected = [], []
for _ in range(CARDS):
    index, offset = rng.randrange(RANGES), rng.randrange(100)
    cards.append(f"{FIRST + index * 100 + offset}{rng.randrange(100_000):05}")
    if offset < 50:
        expected.append(f"product=Fleet {index}\tcountry=GB\tcommercial=yes\tfee_class=commercial")
    else:
        expected.append("product=Classic\tcountry=US\tcommercial=no\tfee_class=consumer")

os.environ["CARD_RANGES"] = "ranges"
command = [os.environ["PROGRAM"], "--program", "general"]
result = subprocess.run(command, input="\n".join(cards), capture_output=True, text=True)
assert (result.returncode, result.stderr) == (0, ""), result.stderr
assert result.stdout.splitlines() == expected
