#!/usr/bin/env python3
"""Runs the built program, $PROGRAM, on a batch whose range is repeated, as it is once long ranges are cut."""
import os
import subprocess
from pathlib import Path

REPEATS, CARDS = 100_000, 10_000

Path("ranges").mkdir()
Path("ranges/visa.csv").write_text(
    "start,end,product,country,commercial\n" + "448400,448400,Fleet,GB,yes\n" * REPEATS
)

# This takes about a second. If each card paid for each repeat, it would take most of an hour.
result = subprocess.run(
    [os.environ["PROGRAM"], "--program", "general"],
    env=dict(os.environ, CARD_RANGES="ranges"),
    input="4484000000000000\n" * CARDS,
    capture_output=True,
    text=True,
    timeout=30,
)
assert (result.returncode, result.stderr) == (0, ""), result.stderr
assert result.stdout == "product=Fleet\tcountry=GB\tcommercial=yes\tfee_class=commercial\n" * CARDS
