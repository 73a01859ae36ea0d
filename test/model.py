#!/usr/bin/env python3
"""Compares the built program, $PROGRAM, with a plain model, on random range files.

The proofs start from the module's answer. This covers what they can't: that the module and its glue
leave out no range, and that a right answer isn't rejected. The model shares no code with either.
"""
import os
import random
import subprocess
from collections import Counter, namedtuple
from pathlib import Path

Range = namedtuple("Range", "size low high product")

# Each differs from the first in one way, and any difference makes a tie.
PRODUCTS = [("Gold", "US", "no"), ("Or, é", "US", "no"), ("Gold", "CA", "no"), ("Gold", "US", "yes")]
COMMERCIAL_CLASS = {"general": "commercial", "consumer-only": "non-qualified"}
NOT_NUMBERS = ["", " ", "4" * 11, "4" * 20, "4111x11111111111", "411111111111\r411111111111", "\0"]
MESSAGES = {
    "error=bad_number": "a card number has 12 to 19 digits",
    "error=no_range": "no range contains this card",
    "error=tie": "different products tie for this card's longest prefix",
}


def model(line, ranges, program):
    if line in NOT_NUMBERS:
        return "error=bad_number"

    number = line.replace(" ", "").replace("-", "")
    matches = [each for each in ranges if each.low <= int(number[: each.size]) <= each.high]
    if not matches:
        return "error=no_range"

    longest = max(each.size for each in matches)
    products = {each.product for each in matches if each.size == longest}
    if len(products) > 1:
        return "error=tie"

    name, country, commercial = products.pop()
    fee_class = COMMERCIAL_CLASS[program] if commercial == "yes" else "consumer"
    return f"product={name}\tcountry={country}\tcommercial={commercial}\tfee_class={fee_class}"


def random_digits(rng, size, digits="0123456789"):
    return "".join(rng.choices(digits, k=size))


def random_ranges(rng, longest):
    """The ranges lie around a few stems, so that they often nest, overlap and tie."""
    stems = [random_digits(rng, 11, "0459") for _ in range(3)]
    ranges = []
    for size in [longest] + rng.choices(range(1, longest + 1), k=rng.randrange(16)):
        middle = int(rng.choice(stems)[:size])
        low = max(middle - rng.choice([0, 0, 1, 11]), 0)
        high = min(middle + rng.choice([0, 0, 1, 110]), 10**size - 1)
        ranges.append(Range(size, low, high, rng.choice(PRODUCTS)))
    return ranges


def random_lines(rng, ranges):
    """There's a card on each side of each end of each range."""
    lines = list(NOT_NUMBERS)
    for each in ranges:
        for edge in [each.low - 1, each.low, each.high, each.high + 1]:
            rest = random_digits(rng, rng.randint(12, 19) - each.size, rng.choice(["0", "9", "0459"]))
            lines.append(f"{edge % 10**each.size:0{each.size}}" + rng.choice(["", " ", "-"]) + rest)
    rng.shuffle(lines)
    return lines


def write_files(folder, ranges):
    Path(folder).mkdir()
    for part in range(3):
        rows = ["start,end,product,country,commercial"]
        for size, low, high, (name, country, commercial) in ranges[part::3]:
            rows.append(f'{low:0{size}},{high:0{size}},"{name}",{country},{commercial}')
        Path(folder, f"{part}.csv").write_text("\n".join(rows), encoding="utf-8")


seen = Counter()
for seed in range(66):
    rng = random.Random(seed)
    program = rng.choice(list(COMMERCIAL_CLASS))
    ranges = random_ranges(rng, longest=seed % 11 + 1)
    lines = random_lines(rng, ranges)
    write_files(f"ranges{seed}", ranges)

    result = subprocess.run(
        [os.environ["PROGRAM"], "--program", program],
        env=dict(os.environ, CARD_RANGES=f"ranges{seed}"),
        input="".join(line + rng.choice(["\n", "\r\n"]) for line in lines).encode(),
        capture_output=True,
    )

    answers = [model(line, ranges, program) for line in lines]
    log = [
        f"cardrange: line {number}: {MESSAGES[answer]}"
        for number, answer in enumerate(answers, 1)
        if answer in MESSAGES
    ]
    assert result.stdout.decode().split("\n") == answers + [""], f"the output differs for seed {seed}"
    assert result.stderr.decode().split("\n") == log + [""], f"the log differs for seed {seed}"
    assert result.returncode == 1, f"the exit code is {result.returncode} for seed {seed}"
    seen.update(answer.split("=")[-1] for answer in answers)

# The three refusals and the three fee classes all have to come up often.
assert len(seen) == 6 and min(seen.values()) >= 50, seen
