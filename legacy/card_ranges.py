"""Loads the card networks' range files, and finds the ranges that contain a prefix.

    table = card_ranges.load("ranges")
    table.matching("41234567")

Each file is a CSV with the columns in HEADER. A range's start and end are prefixes with the same
number of digits, and it includes both.
"""
import csv
import os
import re
from collections import defaultdict, namedtuple

HEADER = ["start", "end", "product", "country", "commercial"]

# The shortest card number has 12 digits, so a longer prefix could be a whole one.
PREFIX = re.compile("[0-9]{1,11}")
# A product's name is printed, so it mustn't have 12 digits, in any script or grouping.
TWELVE_DIGITS = re.compile(r"(?:\D*\d){12}")
COUNTRY = re.compile("[A-Z]{2}")

CardRange = namedtuple("CardRange", "start end product country is_commercial")


class FolderError(Exception):
    """The folder can't be used. `problem` is "unreadable" or "no_ranges"."""

    def __init__(self, problem):
        super().__init__(problem)
        self.problem = problem


class FileError(Exception):
    """A file can't be used. This never quotes the file, which may hold card numbers by mistake."""

    def __init__(self, name, line, problem):
        super().__init__(name, line, problem)
        self.name = name
        self.line = line  # None if the problem is with the whole file.
        self.problem = problem


class RangeTable:
    """Ranges, indexed by the digits that their start and end have in common.

    A range that contains a prefix has a key that the prefix starts with, so a lookup reads one
    bucket for each digit. A bucket has at most nine ranges, unless some of them overlap.
    """

    def __init__(self, ranges):
        self.longest_prefix = max(len(each.start) for each in ranges)
        self._buckets = defaultdict(list)
        for each in dict.fromkeys(ranges):  # A repeat would only slow down every lookup of its cards.
            self._buckets[os.path.commonprefix([each.start, each.end])].append(each)

    def matching(self, prefix):
        """Returns every range that contains the prefix, leaving out those that are longer than it."""
        return [
            each
            for size in range(len(prefix) + 1)
            for each in self._buckets.get(prefix[:size], [])
            if len(each.start) <= len(prefix) and each.start <= prefix[: len(each.start)] <= each.end
        ]


def load(folder):
    """Reads every .csv file in the folder, apart from hidden ones."""
    try:
        names = sorted(os.listdir(folder))
    except OSError:
        raise FolderError("unreadable") from None

    ranges = []
    for name in names:
        if name.lower().endswith(".csv") and not name.startswith("."):
            ranges += _read_file(folder, name)

    if not ranges:
        raise FolderError("no_ranges")
    return RangeTable(ranges)


def _read_file(folder, name):
    try:
        with open(os.path.join(folder, name), encoding="utf-8-sig", newline="") as file:
            return _read_rows(name, csv.reader(file, strict=True, skipinitialspace=True))
    except OSError:
        raise FileError(name, None, "unreadable") from None
    except UnicodeDecodeError:
        raise FileError(name, None, "not_utf8") from None


def _read_rows(name, reader):
    rows = ([cell.strip() for cell in row] for row in reader)
    ranges = []
    line = 1  # Where the row begins. After an unclosed quote, the reader may be far beyond that.
    try:
        if next(rows, None) != HEADER:
            raise FileError(name, line, "bad_header")

        line = reader.line_num + 1
        for row in rows:
            if any(row):
                problem = _problem_with(row)
                if problem:
                    raise FileError(name, line, problem)
                start, end, product, country, commercial = row
                ranges.append(CardRange(start, end, product, country, commercial == "yes"))
            line = reader.line_num + 1
    except csv.Error:
        raise FileError(name, line, "bad_row") from None
    return ranges


def _problem_with(row):
    if len(row) != len(HEADER):
        return "bad_row"

    start, end, product, country, commercial = row
    if not (PREFIX.fullmatch(start) and PREFIX.fullmatch(end) and len(start) == len(end)):
        return "bad_prefix"
    if start > end:
        return "start_after_end"
    if not (product and product.isprintable()):
        return "bad_product"
    if TWELVE_DIGITS.match(product):
        return "too_many_digits"
    if not COUNTRY.fullmatch(country):
        return "bad_country"
    if commercial not in ("yes", "no"):
        return "bad_commercial"
    return None
