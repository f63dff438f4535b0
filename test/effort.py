#!/usr/bin/env python3
"""Runs the built program on catalogs that it can't settle with the default effort."""
from concurrent.futures import ThreadPoolExecutor

from catalogs import catalog_text, five_books
from program import cost_of, floor_of, is_settled, list_for


def check_more_effort_goes_further():
    """If the search gets good enough to settle this at once, choose a larger catalog."""
    text = catalog_text(*five_books(55))
    short, long = list_for(text), list_for(text, "--effort", "5")
    assert not is_settled(short) and is_settled(long)
    assert floor_of(short) <= cost_of(long) <= cost_of(short)


def check_more_effort_is_no_worse():
    """Neither search is settled."""
    text = catalog_text(*five_books(210))
    short, long = list_for(text), list_for(text, "--effort", "2")
    assert floor_of(short) <= floor_of(long) < cost_of(long) <= cost_of(short), (short, long)


def check_same_list():
    """One run is by itself, and the others compete for the processor."""
    text = catalog_text(*five_books(200))
    with open("books.txt", "w") as file:
        file.write(text)

    alone = list_for("", file="books.txt")
    assert floor_of(alone) < cost_of(alone)
    with ThreadPoolExecutor(3) as pool:
        others = [pool.submit(list_for, "", file="books.txt"),
                  pool.submit(list_for, "", "--effort", "1", file="books.txt"),
                  pool.submit(list_for, text)]
    assert all(other.result() == alone for other in others)


check_more_effort_goes_further()
check_more_effort_is_no_worse()
check_same_list()
