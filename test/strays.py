#!/usr/bin/env python3
"""Checks that ideas which no goal or book names don't change the built program's list."""
from catalogs import catalog_text, five_books
from program import list_for


def list_without_gaps(text):
    return list_for(text, timeout=60).partition("\nOut of reach\n")[0]


def strays(count):
    return ", ".join(f"x{at}" for at in range(count))


text = catalog_text(*five_books(57))
plain = list_without_gaps(text)
assert "cheapest list found" in plain
for keyword in ["known", "look up 5"]:
    assert list_without_gaps(f"{text}\n{keyword}: {strays(100)}") == plain, keyword

# Nor do they slow the search, however many there are.
assert list_without_gaps(f"look up 5: {strays(200_000)}\nknown: {strays(100_000)}\n{text}") == plain
