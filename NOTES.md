# Notes

## Open questions about the spec
- **May a section stay just to save a change of notation?** A short, redundant section can let the
  rest be read with fewer changes. The spec says that no chosen section could be removed, so it
  goes, even if the rest then has to be reordered and costs more.
- **What does a change of notation cost?** The spec gives no price. It's a number of pages, the same
  for any two notations, and it's charged at every change, including a change back.
- **What if only some goals can be reached?** The list covers those, the others are named, and the
  exit code is 1.
- **Does the list have to be the cheapest?** The spec only demands that no section is spare. The
  search looks for the cheapest within a fixed amount of work, and the output says if it isn't sure.
  On five books of 1,100 sections in all, with `-s 100`, it gives 5,210 where the first book alone
  costs 3,881. If shelves get that large, it could also try each notation by itself.
- **Should case tell two ideas apart?** It doesn't, so that `Hilbert Spaces` meets `hilbert spaces`.
  But then `l^2` is `L^2`, `γ` is `Γ` and `Maße` is `Masse`, and knowing one can send me to a
  section that assumes the other. It could match exactly, or warn when two spellings are taken as
  one.
- **Which brackets keep a comma in a name?** Round, square and curly ones. `⟨x,y⟩` and `<a,b>` are
  each split in two, since counting those would refuse `|ψ⟩` and `p < 2`. The French `[0,1[, ]0,1]`
  is read as one name. Quoting would settle all of these, but the file has none.
- **What ends a line, and what starts a comment?** A line ends at a line feed. A lone carriage
  return is a space, so a file with only those is one line. A `#` after the start of a line is part
  of a name, as in `#P-hardness`, and so is a remark that follows it.

## Rules that must always hold
1. I'm never sent to a section before I know, or have been taught, everything that it assumes.
   Sections that explain each other in a circle teach me nothing.
2. The list gets me to every goal that my books can reach.
3. I read nothing that I could skip: without any one section, no order of the others reaches all
   those goals.
4. Every idea that my books can't reach is named, and no idea that they can.
5. When I'm told that no list costs less, that's true. Shared background is counted once, and every
   change of notation is charged.
6. No week has more pages than I asked for, and the weeks hold every page of the list, in order.
7. Each section says which later step, or which goal, needs it.

## Other rules
- The same file and options always give the same list. Among lists of equal cost, no particular one
  is promised.
- The first notation is free, and a change of notation takes up none of a week's pages.
- A book that names another shares that book's notation, even if that one names a third. A notation
  with several names is printed by the one that was first used for it.
- A section that fits in a week is never split. A longer one starts in whatever room is left, and
  its purposes are printed where it starts.
- An idea is credited to the first step that teaches it. Ideas that nothing on the list needs aren't
  printed.
- Every idea that's out of reach is named, goals first, even if no goal depends on it. Only a goal
  changes the exit code.
- A section that assumes an idea doesn't count as teaching it.
- A name is printed as it was first spelled, with control characters replaced. Names that differ in
  a control character, or in an invisible one such as a soft hyphen, are different, though they may
  look the same when printed.
- A file with no goals, a book that's listed twice, or two sections of one book with the same name
  is refused. Only the first mistake is reported.
