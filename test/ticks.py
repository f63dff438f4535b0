#!/usr/bin/env python3
"""Runs the built program on large shelves with ticked sections."""
import re

from catalogs import Section, backward_chain, catalog_text, five_books, reordered_books, with_ticks
from program import is_settled, run, steps_of

WARNING = r"reading-path: warning: ticked, but in a circle: Book \d+: (\d+) waits for .+"


def sections_in(output):
    return {step.section for step in steps_of(output)}


def check(name, sections, goals, ticked, known=(), waiting=()):
    """Returns the output."""
    result = run(catalog_text(with_ticks(sections, ticked), goals, known), name=name, timeout=60)
    assert result.returncode == ("Goals out of reach" in result.stdout)
    warned = [re.fullmatch(WARNING, line)[1] for line in result.stderr.splitlines()]
    assert warned == [str(at) for at in sorted(waiting)]
    assert not any(at in ticked for at in sections_in(result.stdout))
    return result.stdout


# Even a search that's cut short gives the list that a known: line would have.
sections, goals = five_books(4000)
ticked = {at for at, section in enumerate(sections) if at % 3 == 0 and section.teaches[-1] < 3000}
taught = [idea for at in ticked for idea in sections[at].teaches]
pages = sum(sections[at].pages for at in ticked)
count = f"Already read: {len(ticked):,} sections ({pages:,} pages)\n"
output = check("five huge textbooks", sections, goals, ticked)
assert count in output and "cheapest list found" in output
assert output.replace(count, "") == check("the same, by hand", sections, goals, (), taught)

assert (check("a backward chain", *backward_chain(2000), range(2000))
        == "Goals already known: idea 0\nAlready read: 2,000 sections (100,000 pages)\n")

ring = [Section(0, 1, [(idea + 1) % 2000], [idea]) for idea in range(2000)]
output = check("a ticked circle", ring, [1], range(2000), waiting=range(2000))
assert output.count("its explanation goes in a circle") == 2000
output = check("a way into it", ring + [Section(1, 7, [], [0])], [1], range(2000),
               waiting=range(2000))
assert output.endswith("  1. Book 1: 2000 (7 pages)\n       idea 0: needed by a ticked section\n")

count = 100_000
ring = [Section(0, 1, [(idea + 1) % count], [idea]) for idea in range(count)]
output = check("a way into a huge one", ring + [Section(1, 7, [], [0])], [1], range(count),
               waiting=range(count))
assert is_settled(output) and sections_in(output) == {count}


def still_waiting(sections, ticked):
    """The circles are so large here that a tick counts only if it could have been read."""
    known = set()
    while ready := {sections[at].teaches[0] for at in ticked
                    if known.issuperset(sections[at].assumes)} - known:
        known |= ready
    return [at for at in ticked if sections[at].teaches[0] not in known]


# The search is cut short, and its list still gets her to her goals.
sections, goals = reordered_books(2000)
ticked = {at for at in range(len(sections)) if at % 7 == 3}
output = check("books in different orders", sections, goals, ticked,
               waiting=still_waiting(sections, ticked))
assert "cheapest list found" in output and "needed by a ticked section" in output
ticked |= sections_in(output)
output = check("the same, with its list ticked", sections, goals, ticked,
               waiting=still_waiting(sections, ticked))
assert output.startswith("Goals already known: idea 1997, idea 1998, idea 1999\n")
