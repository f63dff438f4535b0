# Notes

## Open questions about the spec
- On the way back round a circle, does a section that assumes an idea count as teaching it? The
  ticket on circles says that every section counts, but doesn't withdraw the older rule that such a
  section doesn't teach the idea. That rule is kept. So a tick that assumes A, and teaches A and B,
  gives me B without waiting, and never gives me A.

## Rules that must always hold
1. I'm never sent to a section before I know, or have been taught, everything that it assumes.
   Looking an idea up teaches it. Sections that explain each other in a circle teach me nothing,
   even if I've ticked them.
2. The list gets me to every goal that my books and the allowed look-ups together can reach.
3. I read nothing that I could skip: without any one section, no order of the others reaches all
   those goals.
4. Every idea that my books can't reach is named as out of reach, or is on "To look up", or can be
   reached once those are looked up. No idea that can be reached then is called out of reach.
5. When I'm told that no list costs less, that's true of all the lists that keep these rules,
   whatever they look up. Shared background is counted once, and every change of notation is
   charged. A look-up's pages count, and it neither makes a change nor hides one.
6. No week has more pages than I asked for, and the weeks hold every page of the list, in order.
7. Each section or look-up says which later step or goal needs it, or that a ticked section does.
8. If one notation's books get me to all my reachable goals, my list never costs more than reading
   what those goals rest on there. This holds at any size, price and effort. The list's look-ups
   are taken as known here, and their pages are left aside.
9. Two spellings are never taken as one idea, and a known idea never goes unmatched, without my
   being told. Nor does an idea on a `look up` line.
10. I never look up an idea that I didn't allow, or that my books and the list's other look-ups make
    needless: without any one look-up, the others and all my books miss a goal that the list reaches.
11. I'm never sent to a section that I've ticked. It teaches me, at no cost, as soon as its circular
    assumptions are known or taught, even partway through the list. The rules above all count that.
12. No tick waits without my being told.
13. No tick puts a goal out of reach. Once I've ticked my whole list and put its look-ups on a
    `known:` line, every goal that it promised is known.
14. An idea that's only on `known:` or `look up` lines never changes my list, even if the search is
    cut short.

## Other rules
- A spare section always goes, even if the rest then has to be reordered and costs more.
- Every change of notation has the same price, including a change back.
- If only some goals can be reached, the list covers those, and the exit code is 1.
- The cheapest list isn't promised, beyond rule 8, but what's said of a list's cost is true.
- The same file and options always give the same list. Among lists of equal cost, no particular one
  is promised.
- The first notation is free, and a change of notation takes up none of a week's pages.
- A book that names another shares that book's notation, even if that one names a third. A notation
  with several names is printed by the one that was first used for it.
- A section that fits in a week is never split. A longer one starts in whatever room is left, and
  its purposes are printed where it starts.
- An idea is credited to the first step that teaches it. Ideas that nothing on the list needs aren't
  printed.
- Every idea that's out of reach is named, goals first, even if no goal depends on it. Only a goal
  changes the exit code.
- A section that assumes an idea doesn't count as teaching it. But its `teaches:` line still names
  the idea, so `--look-up` doesn't allow it. Both hold for a ticked section too.
- An assumption that a tick is forgiven doesn't become known, and the list doesn't go back for it.
- An idea that a tick has taught me, or that the list looks up, doesn't stop the way back round a
  circle. That holds for "Out of reach" too.
- Under "Out of reach", a waiting tick is shown with all its assumptions that are out of reach,
  forgiven or not. Its warning has only those that it waits for.
- A step says "needed by a ticked section" even if no goal needs that tick, or the tick never gets
  the rest of what it waits for. A look-up goes at the start in those cases too, ahead of any that
  are only there for the first section.
- A second `read:` in a section is refused even if the two agree, and so is `read: no` outside one.
- A `look up` line with no ideas allows nothing, but its number still has to be good. When two lines
  give an idea different lengths, the error names the later one.
- A name is printed as it was first spelled, with control characters replaced. Names that differ in
  a control character, or in an invisible one such as a soft hyphen, are different, though they may
  look the same when printed.
- Any closing bracket matches any opening one, so `[0,1)` is a name, and so is all of
  `[0,1[, ]0,1]`.
- A line ends at a line feed. A lone carriage return is a space.
- Case doesn't tell ideas apart. Any other difference that's ignored, apart from spacing, also
  counts as a second spelling: `Maße` and `Masse`, or an accent typed as one character or as two.
  So a warning can show two spellings that look the same.
- Warnings come in the order that their ideas first appear, with names made safe as in the list.
  Names of books, sections and notations get none.
- The warnings for unmatched ideas give each once, as first spelled, with its first line, in the
  file's order. A section that names an idea matches it, even if that section can't be read.
- `known:` and `look up` lines don't match each other. An idea that's only on those is in both
  warnings, each time with the first line of either kind that has it.
- If the list can't be written in full, the warnings are still printed, before any error.
- A file with no goals, a book that's listed twice, or two sections of one book with the same name
  is refused. Only the first mistake is reported.
