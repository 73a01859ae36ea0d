#!/usr/bin/env python3
"""Tests the Python module by itself."""
import itertools
import random
import sys
import tempfile
import unittest
from pathlib import Path

sys.path.insert(0, str(Path(__file__).resolve().parent.parent / "legacy"))

import card_ranges
from card_ranges import CardRange, FileError, FolderError, RangeTable

HEADER = b"start,end,product,country,commercial\n"


def load(files):
    with tempfile.TemporaryDirectory() as folder:
        for name, contents in files.items():
            Path(folder, name).write_bytes(contents)
        return card_ranges.load(folder)


class LoadingTest(unittest.TestCase):
    def assert_refused(self, contents, line, problem):
        with self.assertRaises(FileError, msg=contents) as caught:
            load({"a.csv": contents})
        self.assertEqual(caught.exception.args, ("a.csv", line, problem))

    def test_reads_every_range_file(self):
        table = load({
            "a.csv": HEADER + b"4,4,Visa,US,no\n",
            "B.CSV": HEADER + b"410,419,Fleet,GB,yes\n",
            "._a.csv": b"\xff",
            "notes.txt": b"not ranges",
        })
        self.assertEqual(table.longest_prefix, 3)
        self.assertCountEqual(table.matching("415"), [
            CardRange("4", "4", "Visa", "US", False),
            CardRange("410", "419", "Fleet", "GB", True),
        ])

    def test_reads_what_a_spreadsheet_saves(self):
        contents = b"\xef\xbb\xbf" + HEADER + '04, 05 ,"Crédit, Or",FR,no\r\n,,,,\r\n\r\n'.encode()
        self.assertEqual(
            load({"a.csv": contents}).matching("04"),
            [CardRange("04", "05", "Crédit, Or", "FR", False)],
        )

    def test_reads_a_quoted_field_after_a_space(self):
        for name in ["Visa", "Visa, Gold"]:
            with self.subTest(name):
                table = load({"a.csv": HEADER + f'4, 4, "{name}", US, no\n'.encode()})
                self.assertEqual(table.matching("4"), [CardRange("4", "4", name, "US", False)])

    def test_refuses_a_bad_row(self):
        for row, problem in [
            (b"4,4,Visa,US", "bad_row"),
            (b"4,4,Visa,US,no,extra", "bad_row"),
            (b'4,4,"Visa,US,no', "bad_row"),
            (b",4,Visa,US,no", "bad_prefix"),
            (b"4,49,Visa,US,no", "bad_prefix"),
            (b"4x,4x,Visa,US,no", "bad_prefix"),
            ("４,４,Visa,US,no".encode(), "bad_prefix"),
            (b"400000000000,400000000000,Visa,US,no", "bad_prefix"),
            (b"42,41,Visa,US,no", "start_after_end"),
            (b"4,4, ,US,no", "bad_product"),
            (b"4,4,Vi\tsa,US,no", "bad_product"),
            (b"4,4,Visa,USA,no", "bad_country"),
            (b"4,4,Visa,us,no", "bad_country"),
            (b"4,4,Visa,US,", "bad_commercial"),
            (b"4,4,Visa,US,Y", "bad_commercial"),
        ]:
            self.assert_refused(HEADER + b"5,5,Mastercard,US,no\n" + row + b"\n", 3, problem)

    def test_a_product_has_fewer_digits_than_any_card_number(self):
        for digit, between, count in itertools.product("09４٤", ["", " ", "-", " x "], range(21)):
            name = f"Visa {between.join(digit * count)} Gold"
            contents = HEADER + f"4,4,{name},US,no\n".encode()
            if count < 12:
                self.assertEqual(load({"a.csv": contents}).matching("4")[0].product, name)
            else:
                self.assert_refused(contents, 2, "too_many_digits")

    def test_an_unclosed_quote_is_reported_where_it_opens(self):
        self.assert_refused(HEADER + b'4,4,"Visa,US,no\n' + b"5,5,Mastercard,US,no\n" * 10_000, 2, "bad_row")

    def test_names_the_line_where_the_first_bad_row_begins(self):
        sound = ["4,4,Visa,US,no\n", '5,5,"Gold, Plus",US,no\r\n', '6,6,"Ends a line\n",US,no\n', "\n", ",,,,\r"]
        bad = [
            ('4,4,"Visa,US,no\n', "bad_row"),
            ('4,4,"Vi\nsa"x,US,no\n', "bad_row"),
            ('4,4,"Visa\n",US\n', "bad_row"),
            ('4,4,"Vi\r\n\r\nsa",US,no\n', "bad_product"),
            ("42,41,Visa,US,no\n", "start_after_end"),
        ]
        rng = random.Random(1)
        for _ in range(300):
            before, after = ("".join(rng.choices(sound, k=rng.randrange(6))) for _ in range(2))
            row, problem = rng.choice(bad)
            self.assert_refused(HEADER + (before + row + after).encode(), len(before.splitlines()) + 2, problem)

    def test_refuses_a_bad_file(self):
        self.assert_refused(b"", 1, "bad_header")
        self.assert_refused(b"4,4,Visa,US,no\n", 1, "bad_header")
        self.assert_refused(HEADER + b"4,4,Cr\xe9dit,FR,no\n", None, "not_utf8")

    def test_refuses_a_file_that_cannot_be_read(self):
        with tempfile.TemporaryDirectory() as folder, self.assertRaises(FileError) as caught:
            Path(folder, "a.csv").mkdir()
            card_ranges.load(folder)
        self.assertEqual(caught.exception.args, ("a.csv", None, "unreadable"))

    def test_refuses_a_folder_without_ranges(self):
        for files in [{}, {"a.csv": HEADER}]:
            with self.assertRaisesRegex(FolderError, "no_ranges"):
                load(files)
        with self.assertRaisesRegex(FolderError, "unreadable"):
            card_ranges.load("no such folder")


class MatchingTest(unittest.TestCase):
    def test_leaves_out_ranges_longer_than_the_prefix(self):
        self.assertEqual(RangeTable([CardRange("300", "599", "Wide", "US", False)]).matching("4"), [])

    def test_returns_each_range_once_however_the_files_repeat_it(self):
        rows = list(itertools.product(["4,4", "40,41", "41,41"], ["Visa", "Gold"], ["US", "CA"], ["yes", "no"]))
        rng = random.Random(1)
        for _ in range(100):
            files = {f"{part}.csv": rng.choices(rows, k=rng.randint(1, 12)) for part in range(3)}
            table = load({
                name: HEADER + "\n".join(map(",".join, drawn)).encode() for name, drawn in files.items()
            })
            self.assertCountEqual(table.matching("41"), {
                CardRange(*ends.split(","), product, country, commercial == "yes")
                for drawn in files.values()
                for ends, product, country, commercial in drawn
            })

    def test_agrees_with_a_search_by_number(self):
        rng = random.Random(1)
        for _ in range(30):
            ranges = []
            for index in range(40):
                size = rng.randint(1, 3)
                low = rng.randrange(10**size)
                high = min(low + rng.choice([0, 1, 9, 150]), 10**size - 1)
                ranges.append(CardRange(f"{low:0{size}}", f"{high:0{size}}", f"P{index}", "US", False))

            table = RangeTable(ranges)
            for number in range(1000):
                expected = [
                    each for each in ranges
                    if int(each.start) <= number // 10 ** (3 - len(each.start)) <= int(each.end)
                ]
                self.assertCountEqual(table.matching(f"{number:03}"), expected)


if __name__ == "__main__":
    unittest.main()
