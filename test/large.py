#!/usr/bin/env python3
"""Runs the built program on large and awkward catalogs, and checks the list that it prints."""
import re
from collections import Counter, defaultdict

from catalogs import backward_chain, catalog_text, five_books, tangled_books
from program import cost_of, floor_of, is_settled, list_for, steps_of


def check_steps(output, order, goals):
    """Each step's parts add up to its section, and it says just who needs what it introduces."""
    pages_read, reasons = Counter(), defaultdict(dict)
    for line in output.splitlines():
        if heading := re.fullmatch(r" +(\d+)\. Book \d+: \d+ \((?:\w+ )??(\d+) (?:of|page).*", line):
            step = int(heading[1])
            pages_read[step] += int(heading[2])
        elif reason := re.fullmatch(r" +idea (\d+): (.*)", line):
            users = [int(user) for user in re.findall(r"\d+", reason[2])]
            reasons[step][int(reason[1])] = ("a goal" in reason[2], users)

    steps = list(enumerate(order, 1))
    assert list(pages_read.items()) == [(step, section.pages) for step, section in steps]

    learned = set()
    for step, section in steps:
        expected = {}
        for idea in set(section.teaches) - learned:
            users = [later for later, user in steps[step:] if idea in user.assumes]
            if users or idea in goals:
                expected[idea] = (idea in goals, users)
        assert expected and reasons[step] == expected, f"step {step} says {reasons[step]}"
        learned.update(section.teaches)


def check(name, sections, goals):
    output = list_for(catalog_text(sections, goals), name=name)
    order = [sections[step.section] for step in steps_of(output)]
    learned = set()
    for section in order:
        assert learned.issuperset(section.assumes), f"{section} comes too early"
        learned.update(section.teaches)
    assert learned.issuperset(goals)
    check_steps(output, order, goals)

    pages = sum(section.pages for section in order)
    changes = sum(a.book != b.book for a, b in zip(order, order[1:]))
    weeks = [int(size) for size in re.findall(r"^Week \d+ \((\d+) page", output, re.MULTILINE)]
    assert sum(weeks) == pages and max(weeks) <= 40
    assert output.count("-- Notation changes") == changes
    assert f"Cost: {pages + 10 * changes:,} " in output
    assert is_settled(output) or floor_of(output) < cost_of(output)


check("five textbooks", *five_books(200))
check("five huge textbooks", *five_books(4000))
check("a backward chain", *backward_chain(2000))
check("tangled books", *tangled_books(100))
