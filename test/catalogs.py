"""Generates large and awkward catalogs for the scripts in this folder."""
import random
from collections import namedtuple

Section = namedtuple("Section", "book pages assumes teaches is_ticked", defaults=[False])
UNTAUGHT = 1_000_000  # No section teaches an idea from this one up.


def five_books(idea_count):
    """The first book covers each idea by itself. The others cover some, a few at a time."""
    rng = random.Random(idea_count)
    sections = []
    for book in range(5):
        ideas = [idea for idea in range(idea_count) if book == 0 or rng.random() < 0.6]
        while ideas:
            count = 1 if book == 0 else rng.randint(1, 3)
            teaches, ideas = ideas[:count], ideas[count:]
            earlier = range(max(teaches[0] - 15, 0), teaches[0])
            assumes = rng.sample(earlier, min(len(earlier), 3))
            sections.append(Section(book, rng.randint(4, 12) * count, assumes, teaches))
    return sections, range(idea_count - 3, idea_count)


def reordered_books(idea_count):
    """Five books cover the same ideas, each in an order of its own, so there are large circles."""
    rng = random.Random(idea_count)
    sections = []
    for book in range(5):
        ideas = sorted(range(idea_count), key=lambda idea: idea + rng.uniform(0, 30))
        for at, idea in enumerate(ideas):
            earlier = ideas[max(at - 10, 0):at]
            assumes = rng.sample(earlier, min(len(earlier), 3))
            sections.append(Section(book, rng.randint(4, 12), assumes, [idea]))
    return sections, range(idea_count - 3, idea_count)


def split_first_book(catalog, *cuts):
    """At each cut, the first book's sections for that idea and up become a book of their own."""
    sections, goals = catalog

    def book_of(section):
        volume = sum(section.teaches[0] >= cut for cut in cuts)
        return 4 + volume if section.book == 0 and volume else section.book

    return [section._replace(book=book_of(section)) for section in sections], goals


def backward_chain(length):
    """Each section assumes the one that's listed after it."""
    return [Section(0, 50, [i + 1] if i + 1 < length else [], [i]) for i in range(length)], [0]


def tangled_books(count):
    """Each idea has one source, and the number of ways to order the books is huge."""
    rng = random.Random(count)
    sections = [Section(rng.randrange(count), 3, [i - count] if i >= count else [], [i])
                for i in range(count * 10)]
    return sorted(sections, key=lambda section: section.book), range(count * 9, count * 10)


def with_gaps(catalog, count, share):
    """This share of the sections also assume one of `count` ideas that nothing teaches."""
    rng = random.Random(count)
    sections, goals = catalog
    return [section._replace(assumes=section.assumes + [UNTAUGHT + rng.randrange(count)])
            if rng.random() < share else section for section in sections], goals


def with_ticks(sections, ticked):
    """Ticks the sections at these positions."""
    return [section._replace(is_ticked=at in ticked) for at, section in enumerate(sections)]


def forks(count):
    """Each goal has two roads, and each road needs its own untaught idea. There's also a shortcut
    that needs both, which makes one of them needless. At best, a goal takes 45 pages and a look-up.
    """
    sections = []
    for goal in range(count):
        left, right = UNTAUGHT + 2 * goal, UNTAUGHT + 2 * goal + 1
        sections.append(Section(0, 1, [left, right], [goal]))
        for gap, pages in [(left, 5 + goal % 2), (right, 6 - goal % 2)]:
            first = count + len(sections)
            road = [gap, *range(first, first + 8), goal]
            sections += [Section(0, pages, [a], [b]) for a, b in zip(road, road[1:])]
    return sections, range(count)


def scattered_gaps(goal_count, count):
    """Each goal has a section in each of five books, which needs one or two untaught ideas."""
    rng = random.Random(count)
    gaps = range(UNTAUGHT, UNTAUGHT + count)
    return [Section(book, rng.randint(1, 20), rng.sample(gaps, rng.randint(1, 2)), [goal])
            for book in range(5) for goal in range(goal_count)], range(goal_count)


def catalog_text(sections, goals, known=()):
    def names(ideas):
        return ", ".join(f"idea {idea}" for idea in ideas)

    lines = [f"goals: {names(goals)}"]
    for at, section in enumerate(sections):
        if at == 0 or sections[at - 1].book != section.book:
            lines.append(f"book: Book {section.book}")
        lines += [f"section: {at}", f"pages: {section.pages}",
                  f"assumes: {names(section.assumes)}", f"teaches: {names(section.teaches)}"]
        if section.is_ticked:
            lines.append("read: yes")
    if known:
        lines.append(f"known: {names(known)}")
    return "\n".join(lines)
