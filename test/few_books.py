#!/usr/bin/env python3
"""Checks that the built program doesn't lose to a few of the books that it's given."""
import random

from catalogs import catalog_text, five_books, split_first_book
from program import cost_of, list_for


def cost_for(catalog, *options):
    return cost_of(list_for(catalog_text(*catalog), *options))


def check(catalog, most, *options):
    cost = cost_for(catalog, *options)
    assert cost <= most, f"{len(catalog[0])} sections with {options} cost {cost}, not {most}"


def check_volumes(seed):
    """The first book is cut into two to four volumes, and the books are listed in any order."""
    rng = random.Random(seed)
    idea_count = rng.randint(100, 400)
    cuts = rng.sample(range(1, idea_count), 1 + seed % 3)
    sections, goals = split_first_book(five_books(idea_count), *cuts)
    books = rng.sample(range(8), 8)
    sections.sort(key=lambda section: books.index(section.book))
    volumes = [section for section in sections if section.book not in range(1, 5)]
    price = str(rng.choice([25, 50, 100, 1_000]))
    check((sections, goals), cost_for((volumes, goals), "-s", price), "-s", price)


# Each limit is what the first book costs by itself.
check(five_books(180), 1_329, "-s", "50")
check(five_books(180), 1_329, "-s", "50", "--effort", "2")
check(five_books(100), 761, "-s", "25")
check(five_books(500), 3_881, "-s", "100")
check(five_books(1000), 7_649, "-s", "100")

# No one book is enough here, and the two halves of the first cost 1,379.
check(split_first_book(five_books(180), 90), 1_379, "-s", "50")

for seed in range(6):
    check_volumes(seed)
