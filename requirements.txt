# files: legacy/card_ranges.py
