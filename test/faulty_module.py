#!/usr/bin/env python3
"""Runs a copy of the built program, $PROGRAM, whose Python module has been made to go wrong.

The runtime logs these faults in its own words, which no simulated test sees. So each case runs with
two numbers that differ in every digit beyond the longest prefix, and has to log the same for both.
"""
import os
import shutil
import signal
import subprocess
import time
import unittest
from pathlib import Path

PROGRAM = Path(os.environ["PROGRAM"])
COPY = Path("copy", PROGRAM.name).resolve()
COMMAND = [COPY, "--program", "consumer-only"]

GOOD = "4111111111111111"
FOUND = "product=Classic\tcountry=US\tcommercial=no\tfee_class=consumer\n"
REJECTED = "cardrange: line 2: the range module's answer was rejected"

# The module goes wrong for the cards that start with PREFIX, which is as long as the longest range.
PREFIX = "512345"
TAILS = ["6789012345", "1032547698", "000000", "9999999999999"]
FAULTY_MATCHING = f"""
import signal, sys
sound_matching = RangeTable.matching

def faulty_matching(self, prefix):
    if not prefix.startswith("{PREFIX}"):
        return sound_matching(self, prefix)
    {{fault}}

RangeTable.matching = faulty_matching
"""


def setUpModule():
    global MODULE, SOURCE
    shutil.copytree(f"{PROGRAM}.foreign", f"{COPY}.foreign", symlinks=True)
    shutil.copy(PROGRAM, COPY)
    [MODULE] = Path(f"{COPY}.foreign").glob("src.ranges.*/project/card_ranges.py")
    SOURCE = MODULE.read_text()

    Path("ranges").mkdir()
    Path("ranges/visa.csv").write_text(
        "start,end,product,country,commercial\n4,4,Classic,US,no\n512345,512345,Fleet,GB,yes\n"
    )
    os.environ["CARD_RANGES"] = "ranges"


def add_to_module(code):
    MODULE.write_text(SOURCE + code)
    shutil.rmtree(MODULE.parent / "__pycache__", ignore_errors=True)


def last_descendant(pid):
    tasks = Path(f"/proc/{pid}/task").iterdir()
    children = [int(child) for task in tasks for child in (task / "children").read_text().split()]
    return last_descendant(children[0]) if children else pid


def is_running(pid):
    try:
        return "State:\tZ" not in Path(f"/proc/{pid}/status").read_text()
    except (FileNotFoundError, ProcessLookupError):
        return False


class FaultyModuleTest(unittest.TestCase):
    def check(self, run, exit_code, output, messages):
        """Calls `run` with each card number, and returns the log that they all had."""
        results = [run(PREFIX + tail) for tail in TAILS]
        log = results[0][2]
        self.assertEqual(results, [(exit_code, output, log)] * len(TAILS))
        self.assertEqual([line for line in log.splitlines() if line.startswith("cardrange:")], messages)
        return log

    def run_batch(self, number):
        cards = f"{GOOD}\n{number}\n{GOOD}\n"
        result = subprocess.run(COMMAND, input=cards, capture_output=True, text=True, timeout=60)
        return result.returncode, result.stdout, result.stderr

    def check_rejected(self, fault):
        add_to_module(FAULTY_MATCHING.format(fault=fault))
        return self.check(self.run_batch, 1, f"{FOUND}error=bad_answer\n{FOUND}", [REJECTED])

    def test_a_wrong_answer_refuses_only_its_card(self):
        for wrong in [
            'CardRange("512346", "599999", "After", "US", False)',
            'CardRange("500000", "512344", "Before", "US", False)',
            'CardRange("59", "50", "Backwards", "US", False)',
            'CardRange("5", "59", "Uneven", "US", False)',
            'CardRange("5123450", "5123459", "Too long", "US", False)',
            'CardRange("5/", "5:", "Not digits", "US", False)',
            'CardRange("", "", "Empty", "US", False)',
            'CardRange("5", "5", "Two\\nlines", "US", False)',
            'CardRange("5", "5", "Two\\u2028lines", "US", False)',
            'CardRange("5", "5", "Three\\x85error=tie\\x85lines", "US", False)',
            'CardRange("5", "5", "Two\\tfields", "US", False)',
            'CardRange("5", "5", "5123 4567 8901", "US", False)',
            'CardRange("5", "5", "Bad country", "U\\t", False)',
            'CardRange("5", "5", "Not a Bool", "US", "no")',
        ]:
            with self.subTest(wrong):
                self.check_rejected(f"return sound_matching(self, prefix) + [{wrong}]")

    def test_an_exception_refuses_only_its_card(self):
        log = self.check_rejected("raise KeyError(prefix)")
        self.assertIn(f"KeyError: '{PREFIX}'", log)

    def test_the_module_cannot_print_an_answer_or_read_the_input(self):
        fault = "print('product=Forged', sys.stdin.read(), flush=True); return sound_matching(self, prefix)"
        add_to_module(FAULTY_MATCHING.format(fault=fault))
        fleet = "product=Fleet\tcountry=GB\tcommercial=yes\tfee_class=non-qualified\n"

        # There's more input than the program reads at once, so that some is still there to take.
        def run(number):
            cards = f"{number}\n" + f"{GOOD}\n" * 10_000
            result = subprocess.run(COMMAND, input=cards, capture_output=True, text=True, timeout=60)
            return result.returncode, result.stdout, result.stderr

        log = self.check(run, 0, fleet + FOUND * 10_000, [])
        self.assertEqual(log.split(), ["src/ranges:", "product=Forged"])

    def test_a_death_during_a_lookup_refuses_that_card_and_stops_at_the_next(self):
        for fault in ["os._exit(0)", "os.kill(os.getpid(), signal.SIGKILL)"]:
            with self.subTest(fault):
                add_to_module(FAULTY_MATCHING.format(fault=fault))
                self.check(self.run_batch, 101, f"{FOUND}error=bad_answer\n", [REJECTED])

    def test_a_module_that_cannot_start_answers_no_card(self):
        for code in [
            "def load(folder): raise MemoryError",
            "RangeTable.__init__ = lambda self, ranges: setattr(self, 'longest_prefix', 12)",
            "RangeTable.__init__ = lambda self, ranges: setattr(self, 'longest_prefix', 0)",
        ]:
            with self.subTest(code):
                add_to_module(f"\n{code}\n")
                self.check(self.run_batch, 101, "", [])

    @unittest.skipUnless(Path("/proc/thread-self/children").exists(), "it finds Python through /proc")
    def test_a_death_between_cards_stops_at_the_next(self):
        def run(number):
            pipes = dict(stdin=subprocess.PIPE, stdout=subprocess.PIPE, stderr=subprocess.PIPE)
            with subprocess.Popen(COMMAND, text=True, **pipes) as process:
                print(GOOD, file=process.stdin, flush=True)
                first = process.stdout.readline()
                python = last_descendant(process.pid)
                os.kill(python, signal.SIGKILL)
                while is_running(python):
                    time.sleep(0.01)
                rest, log = process.communicate(f"{number}\n{GOOD}\n", timeout=60)
            return process.returncode, first + rest, log

        add_to_module("")
        self.check(run, 101, FOUND, [])


if __name__ == "__main__":
    unittest.main()
