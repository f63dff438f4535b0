#!/usr/bin/env python3
"""Runs the built program on large shelves with ticked sections."""
import os
import re
import subprocess
import time

from catalogs import Section, backward_chain, catalog_text, five_books


def run(name, sections, goals, ticked, known=(), waiting=0):
    text = re.sub(r"^section: (\d+)$",
                  lambda line: line[0] + "\nread: yes" * (int(line[1]) in ticked),
                  catalog_text(sections, goals), flags=re.MULTILINE)
    text += f"\nknown: {', '.join(f'idea {idea}' for idea in known)}"
    start = time.monotonic()
    result = subprocess.run([os.environ["PROGRAM"], "-"], input=text, text=True,
                            capture_output=True, timeout=60)
    print(f"{name}: {len(sections)} sections in {time.monotonic() - start:.1f} s")
    assert result.returncode == ("Goals out of reach" in result.stdout)
    assert result.stderr.count("\n") == result.stderr.count("ticked, but in a circle") == waiting
    steps = re.findall(r"^ +\d+\. Book \d+: (\d+) ", result.stdout, re.MULTILINE)
    assert not any(int(at) in ticked for at in steps)
    return result.stdout


# Even a search that's cut short gives the list that a known: line would have.
sections, goals = five_books(4000)
ticked = {at for at, section in enumerate(sections) if at % 3 == 0 and section.teaches[-1] < 3000}
taught = [idea for at in ticked for idea in sections[at].teaches]
pages = sum(sections[at].pages for at in ticked)
count = f"Already read: {len(ticked):,} sections ({pages:,} pages)\n"
output = run("five huge textbooks", sections, goals, ticked)
assert count in output and "cheapest list found" in output
assert output.replace(count, "") == run("the same, by hand", sections, goals, (), taught)

assert (run("a backward chain", *backward_chain(2000), range(2000))
        == "Goals already known: idea 0\nAlready read: 2,000 sections (100,000 pages)\n")

ring = [Section(0, 1, [(idea + 1) % 2000], [idea]) for idea in range(2000)]
output = run("a ticked circle", ring, [1], range(2000), waiting=2000)
assert output.count("its explanation goes in a circle") == 2000
output = run("a way into it", ring + [Section(1, 7, [], [0])], [1], range(2000), waiting=2000)
assert output.endswith("  1. Book 1: 2000 (7 pages)\n       idea 0: needed by a ticked section\n")
