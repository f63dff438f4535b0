#!/usr/bin/env python3
"""Runs the built program on large shelves that fall short, and checks what it has her look up."""
import re

from catalogs import (UNTAUGHT, Section, backward_chain, catalog_text, five_books, forks,
                      scattered_gaps, with_gaps)
from program import list_for, steps_of

TIME_LIMIT = 60  # in seconds, for each run


def reach(sections, known):
    learned, unread = set(known), sections
    while True:
        waiting = []
        for section in unread:
            if learned.issuperset(section.assumes):
                learned.update(section.teaches)
            else:
                waiting.append(section)
        if len(waiting) == len(unread):
            return learned
        unread = waiting


def check(name, catalog, pages):
    """Returns the cost."""
    sections, goals = catalog
    output = list_for(catalog_text(*catalog), "-l", str(pages), name=name, timeout=TIME_LIMIT)

    read, looked_up, learned = [], [], set()
    for step in steps_of(output):
        if step.look_up is not None:
            looked_up.append(step.look_up)
            learned.add(step.look_up)
        else:
            read.append(sections[step.section])
            assert learned.issuperset(read[-1].assumes), f"{read[-1]} comes too early"
            learned.update(read[-1].teaches)
    assert learned.issuperset(goals)
    assert f"\nTo look up: {', '.join(f'idea {idea}' for idea in looked_up)}\n" in output

    for idea in looked_up:
        assert idea >= UNTAUGHT, f"idea {idea} wasn't allowed"
        others = set(looked_up) - {idea}
        assert not reach(read + sections, others).issuperset(goals), f"idea {idea} is needless"

    named = {idea for section in sections for idea in section.assumes + section.teaches}
    gaps = {int(idea) for idea in re.findall(r"^  idea (\d+): ", output, re.MULTILINE)}
    assert gaps == named - reach(read + sections, looked_up)

    changes = sum(a.book != b.book for a, b in zip(read, read[1:]))
    cost = sum(section.pages for section in read) + pages * len(looked_up) + 10 * changes
    assert f"Cost: {cost:,} " in output
    return cost


check("five textbooks", with_gaps(five_books(230), 50, 0.6), 5)
check("the longest look-ups", with_gaps(five_books(230), 50, 1), 100_000)
check("scattered gaps", scattered_gaps(100, 50), 5)
check("five huge textbooks", with_gaps(five_books(4000), 500, 0.6), 5)
check("a backward chain", with_gaps(backward_chain(2000), 200, 1), 5)
assert check("25 choices of look-up", forks(25), 5) == 25 * (45 + 5)

roads = [Section(0, 5, [UNTAUGHT + gap], [0]) for gap in range(100_000)]
assert check("a look-up for each section", (roads, [0]), 5) == 10

# The books are enough here, and the search is cut short.
enough = catalog_text(*with_gaps(five_books(230), 50, 0.1))
assert list_for(enough, "-l", "1", timeout=TIME_LIMIT) == list_for(enough, timeout=TIME_LIMIT)
