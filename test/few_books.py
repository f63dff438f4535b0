#!/usr/bin/env python3
"""Checks that the built program doesn't lose to a few of the books that it's given."""
import os
import re
import subprocess

from catalogs import catalog_text, five_books, split_first_book


def check(catalog, most, *options):
    output = subprocess.run([os.environ["PROGRAM"], "-", *options], input=catalog_text(*catalog),
                            text=True, capture_output=True, check=True, timeout=300).stdout
    cost = int(re.search(r"^Cost: ([\d,]+) ", output, re.MULTILINE)[1].replace(",", ""))
    assert cost <= most, f"{len(catalog[0])} sections with {options} cost {cost}, not {most}"


# Each limit is what the first book costs by itself.
check(five_books(180), 1_329, "-s", "50")
check(five_books(180), 1_329, "-s", "50", "--effort", "2")
check(five_books(100), 761, "-s", "25")
check(five_books(500), 3_881, "-s", "100")
check(five_books(1000), 7_649, "-s", "100")

# No one book is enough here, and the two halves of the first cost 1,379.
check(split_first_book(five_books(180), 90), 1_379, "-s", "50")
