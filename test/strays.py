#!/usr/bin/env python3
"""Checks that ideas which no goal or book names don't change the built program's list."""
import os
import subprocess

from catalogs import catalog_text, five_books


def list_for(text):
    output = subprocess.run([os.environ["PROGRAM"], "-"], input=text, text=True,
                            capture_output=True, check=True, timeout=60).stdout
    return output.partition("\nOut of reach\n")[0]


def strays(count):
    return ", ".join(f"x{at}" for at in range(count))


text = catalog_text(*five_books(57))
plain = list_for(text)
assert "cheapest list found" in plain
for keyword in ["known", "look up 5"]:
    assert list_for(f"{text}\n{keyword}: {strays(100)}") == plain, keyword

# Nor do they slow the search, however many there are.
assert list_for(f"look up 5: {strays(200_000)}\nknown: {strays(100_000)}\n{text}") == plain
