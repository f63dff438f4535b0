#!/usr/bin/env python3
"""Runs the built program on catalogs that it can't settle with the default effort."""
import os
import re
import subprocess
from concurrent.futures import ThreadPoolExecutor

from catalogs import catalog_text, five_books

SETTLED = "\nNo list costs less.\n"


def run(*args, text=""):
    return subprocess.run([os.environ["PROGRAM"], *args], input=text, text=True,
                          capture_output=True, check=True, timeout=300).stdout


def cost(output):
    return int(re.search(r"^Cost: ([\d,]+) ", output, re.MULTILINE)[1].replace(",", ""))


def floor(output):
    return int(re.search(r"None costs less than ([\d,]+)\. ", output)[1].replace(",", ""))


def check_more_effort_goes_further():
    """If the search gets good enough to settle this at once, choose a larger catalog."""
    text = catalog_text(*five_books(55))
    short, long = run("-", text=text), run("-", "--effort", "5", text=text)
    assert SETTLED not in short and SETTLED in long
    assert floor(short) <= cost(long) <= cost(short)


def check_more_effort_is_no_worse():
    """Neither search is settled."""
    text = catalog_text(*five_books(210))
    short, long = run("-", text=text), run("-", "--effort", "2", text=text)
    assert floor(short) <= floor(long) < cost(long) <= cost(short), (cost(short), cost(long))


def check_same_list():
    """One run is by itself, and the others compete for the processor."""
    text = catalog_text(*five_books(200))
    with open("books.txt", "w") as file:
        file.write(text)

    alone = run("books.txt")
    assert floor(alone) < cost(alone)
    with ThreadPoolExecutor(3) as pool:
        others = [pool.submit(run, "books.txt"), pool.submit(run, "books.txt", "--effort", "1"),
                  pool.submit(run, "-", text=text)]
    assert all(other.result() == alone for other in others)


check_more_effort_goes_further()
check_more_effort_is_no_worse()
check_same_list()
