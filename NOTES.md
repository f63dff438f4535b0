# Notes

There are no open questions about the spec.

## Rules that must always hold
1. I'm never sent to a section before I know, or have been taught, everything that it assumes.
   Looking an idea up teaches it. Sections that explain each other in a circle teach me nothing,
   even if I've ticked them.
2. I'm never sent to a section that I've ticked. It teaches me, at no cost, as soon as its circular
   assumptions are known or taught, even partway through the list. The other rules all count that.
3. The list gets me to every goal that my books and the allowed look-ups together can reach. No tick
   puts a goal out of reach. Once I've ticked my whole list and put its look-ups on a `known:` line,
   every goal that it promised is known.
4. I read nothing that I could skip, even if it would save a change of notation: without any one
   section, no order of the others reaches all those goals.
5. I never look up an idea that I didn't allow, or that I could do without: without any one of the
   list's look-ups, the others and all my books miss a goal that the list reaches.
6. An idea is named as out of reach exactly when my books can't reach it, once the list's look-ups
   are known. That's so even if no goal depends on it.
7. What I'm told of a list's cost is true. When I'm told that no list costs less, that's true of all
   the lists that keep these rules, whatever they look up. Shared background is counted once, and
   every change of notation is charged. A look-up's pages count, and it neither makes a change nor
   hides one.
8. If one notation's books get me to all my reachable goals, my list never costs more than reading
   what those goals rest on there. This holds at any size, price and effort. The list's look-ups
   are taken as known here, and their pages are left aside.
9. No week has more pages than I asked for, and the weeks hold every page of the list, in order.
10. Each section or look-up says which later step or goal needs it, or that a ticked section does.
11. I'm told whenever two spellings are taken as one idea, a tick waits, or an idea is a stray: one
    that's only on `known:` or `look up` lines.
12. The same file and options always give the same list, and a stray idea never changes it, even if
    the search is cut short.

## Other rules

### The file
- A file with no goals, a book that's listed twice, or two sections of one book with the same name
  is refused. So is a second `read:` in a section, even if the two agree, and `read: no` outside a
  section. Only the first mistake is reported.
- A `look up` line with no ideas allows nothing, but its number still has to be good. When two lines
  give an idea different lengths, the error names the later one.
- Any closing bracket matches any opening one, so `[0,1)` is a name, and so is all of
  `[0,1[, ]0,1]`.
- `Maße` and `Masse` are two spellings of one idea, and so is an accent typed as one character or as
  two. Names that differ in a control character, or in an invisible one such as a soft hyphen, are
  different ideas. Either kind may look the same when printed.
- A book that names another shares that book's notation, even if that one names a third.

### The list
- Among lists of equal cost, no particular one is promised.
- A change back to an earlier notation costs as much as any other. A change takes up none of a
  week's pages.
- A section that's longer than a week starts in whatever room is left, and its purposes are printed
  where it starts.
- A name is printed as it was first spelled, with control characters replaced, in warnings too. A
  notation with several names is printed by the one that was first used for it.
- An assumption that a tick is forgiven doesn't become known, and the list doesn't go back for it.
- A step says "needed by a ticked section" even if no goal needs that tick, or the tick never gets
  the rest of what it waits for. A look-up goes at the start in those cases too, ahead of any that
  are only there for the first section.
- Under "Out of reach", goals come first. A waiting tick is shown there with all its assumptions
  that are out of reach, forgiven or not, though its warning has only those that it waits for.

### Warnings
- Warnings about spelling come in the order that their ideas first appear. Names of books, sections
  and notations get none.
- A warning about strays gives each once, in the file's order, with the first line of either kind
  that has it. An idea that's on both a `known:` and a `look up` line is in both warnings. One that
  a section names is no stray, even if that section can't be read.
- If the list can't be written in full, the warnings are still printed, before any error.
