"""Answers the port in ranges.stet by calling the card_ranges module."""
import os

import card_ranges
from stet import BadFile, BadFolder, Problem, Product, Range


class RangeTable:
    def __init__(self, table):
        self._table = table

    @staticmethod
    def load(folder):
        try:
            return RangeTable(card_ranges.load(folder))
        except card_ranges.FolderError as error:
            raise BadFolder(Problem(error.problem))
        except card_ranges.FileError as error:
            name = os.fsencode(error.name).decode(errors="replace")  # Stet's text has to be UTF-8.
            raise BadFile(name, error.line, Problem(error.problem))

    def longest_prefix(self):
        return self._table.longest_prefix

    def matching(self, prefix):
        return [
            Range(each.start, each.end, Product(each.product, each.country, each.is_commercial))
            for each in self._table.matching(prefix)
        ]
