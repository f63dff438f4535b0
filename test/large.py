#!/usr/bin/env python3
"""Runs the built program on large and awkward catalogs, and checks the list that it prints."""
import os
import re
import subprocess
import time

from catalogs import backward_chain, catalog_text, five_books, tangled_books


def check(name, sections, goals):
    start = time.monotonic()
    output = subprocess.run([os.environ["PROGRAM"], "-"], input=catalog_text(sections, goals),
                            text=True, capture_output=True, check=True, timeout=300).stdout
    print(f"{name}: {len(sections)} sections in {time.monotonic() - start:.1f} s")

    steps = dict(re.findall(r"^ +(\d+)\. Book \d+: (\d+) ", output, re.MULTILINE))
    order = [sections[int(at)] for at in steps.values()]
    learned = set()
    for section in order:
        assert learned.issuperset(section.assumes), f"{section} comes too early"
        learned.update(section.teaches)
    assert learned.issuperset(goals)

    pages = sum(section.pages for section in order)
    changes = sum(a.book != b.book for a, b in zip(order, order[1:]))
    weeks = [int(size) for size in re.findall(r"^Week \d+ \((\d+) page", output, re.MULTILINE)]
    assert sum(weeks) == pages and max(weeks) <= 40
    assert output.count("-- Notation changes") == changes
    assert f"Cost: {pages + 10 * changes:,} " in output


check("five textbooks", *five_books(200))
check("five huge textbooks", *five_books(4000))
check("a backward chain", *backward_chain(2000))
check("tangled books", *tangled_books(100))
