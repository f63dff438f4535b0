# Reviews

The seven bugs below have been fixed. A ticked circle now follows the rules in README.md, which also
settle the first review's points for the owner. The second review's points are still open.

## 2027-01-09, after the ticket on ticking

**Tried,** through the built program:
- 20,000 small shelves, ticked in an order that can be read, against a brute force. The cost and the
  exit code always agreed.
- 40,000 with random ticks and look-ups, each run again with its list ticked off. None crashed, sent
  me to a ticked section or changed a warning. Many with a ticked circle contradicted themselves.
- Odd `read:` lines, CRLF, a BOM, bad UTF-8, text that resembles a tick, the same content twice, a
  link, a folder, a full disk, and the output piped back in. All were right.
- Five books that order their topics differently (up to 7,600 sections), a ticked backward chain of
  10,000 and a ticked ring of 3,000. None took 2 s.

Every bug needs a tick in a circle. Each input below is this file, followed by the lines shown, and
is run with no options. A `/` stands for a new line.

```text
book: One
  section: Logarithm
    pages: 5
    assumes: exp
    teaches: log
    read: yes
book: Two
  section: Exponential
    pages: 5
    assumes: log
    teaches: exp
    read: yes
```

### Bugs, worst first

**1. Ticking the section that the list asked for puts the goal out of reach.**

    goals: exp / book: Three / section: Series / pages: 20 / assumes: limits / teaches: exp

- Without the tick on Exponential, it lists that section alone, with "exp: a goal", and exits with 0.
  With the tick, it says "Goals out of reach: exp", calls log out of reach too, and exits with 1.
- The two runs should agree on whether exp can be reached: "No tick puts a goal out of reach"
  (NOTES.md, rule 11). By SPEC.md the first is the wrong one, since Series can't be read, and so only
  the circle explains exp. NOTES.md does call such a section a way in, so its two rules conflict.

**2. The list has a section to spare, or a needless look-up, when a ticked circle has two ways in.**

    goals: exp, log / book: Three / section: Series / pages: 30 / teaches: exp
    section: Integral / pages: 40 / teaches: log

- It lists both, at 70 pages, and says "No list costs less."
- Series alone is right, at 30. Tick it, and the program says "Goals already known: exp, log". So
  Integral could be removed, which SPEC.md and rule 3 forbid.
- Likewise, `goals: exp, log / look up 5: exp, log` looks up both, against rule 10. With
  `look up 5: exp`, that one look-up reaches both goals.

**3. "No list costs less" is false when the cheap way into a ticked circle is by another idea.**

    goals: log / book: Three / section: Series / pages: 1 / teaches: exp
    section: Integral / pages: 100 / teaches: log

- It lists Integral, at 100 pages in 3 weeks, and says "No list costs less."
- Series is right, at 1 page (rule 5). Tick it, and the program says "Goals already known: log".
- It also happens where only the ticked sections teach the goal. Take two ticked circles, a with b
  and p with q, and `goals: b, q`. One more book teaches a in 100 pages, p in 1, and a in 1 assuming
  q. It says that no list costs less than 101, but ticking the two 1-page sections gives both goals.

**4. An idea is called out of reach although the list's look-up reaches it.**

    goals: exp / look up 5: exp, log

- It looks up exp, and then prints "Out of reach", "log: its explanation goes in a circle" and
  "One: Logarithm assumes exp".
- Nothing is out of reach. README.md works that out "as if you knew the list's look-ups" (rule 4),
  and with `known: exp` the program names nothing. Nor does it with `look up 5: exp` alone.

### For the owner to decide
README.md or NOTES.md allows each of these, but they could hurt.

- **Ticks in a circle are ignored without a word,** though "Already read" counts them. Books that
  order their topics differently can make one large circle. On six such shelves of about 385
  sections, I ticked a random half. On three, the list had 20 to 28 sections, where copying the ideas
  to `known:` left at most one. Ticking long runs of two books lost nothing. Should a warning name
  the ticks that didn't count, or should every tick count, as the ticket's words suggest?
- **Following the list can send you back to the same idea.** In bug 1, drop `assumes: limits`. The
  list is Exponential. Tick it, and you're sent to 20 pages of Series for exp, and log is no longer
  known. Being sent back is what the ticket set out to end.
- **A list can be finished without reaching its goal.** One ticked section assumes b and c and
  teaches a, and another does the reverse. Unread ones teach b in 3 pages and c in 50. For
  `goals: a`, the list is the 3 pages, with "a: a goal". Tick them, and it asks for the other 50.
- **A way in that's never taken breaks a circle.** Without the tick on Exponential, `goals: exp` is
  out of reach. Add `look up 50: exp`, and the list is Exponential alone, with no look-up. So the
  circle is all that teaches exp, and nothing says so.

## 2027-01-09, a second review, of what the first left out

**Tried,** through the built program:
- 30,000 small shelves with no ticks, against a brute force. They had circles, shared notations, both
  kinds of look-up, ties and extreme prices. The cost, the exit code and the ideas out of reach always
  agreed.
- 10,000 of up to 50 sections in up to 40 books, half of them with ticks, each in two orders, with and
  without `-l`. None crashed, and no order beat the other's bound. 13 showed bug 3.
- Some 50 shelves of up to 2,200 sections: listed backward, shuffled, a notation for each section,
  every idea a goal, and hundreds of look-ups. The slowest took 47 s, where sections assume hundreds
  of ideas. `--effort 100` took 4 minutes and 570 MB on 180 sections.
- Bad and repeated options, closed streams, UTF-16, chains of `notation:` lines, mathematical names
  and a 100,000-week list. All were right.

The four bugs above are still open, since the code hasn't changed.

### Bugs, worst first

Bugs 1 and 3 begin with the same two ticked sections as above, Logarithm and Exponential.

**1. A goal that I've ticked is called out of reach, though one readable section gives it to me.**

    goals: growth / book: Three
    section: Growth / pages: 5 / assumes: derivative / teaches: growth, exp / read: yes
    section: Derivative / pages: 9 / assumes: log, limits / teaches: derivative
    section: Series / pages: 20 / teaches: exp

- It says "Goals out of reach: growth", lists nothing, and exits with 1. It names no circle, and
  blames only the untaught `limits`, which NOTES.md says doesn't stop a tick from counting.
- Series assumes nothing. Tick it, and the program says "Goals already known: growth", and exits
  with 0. So either growth is known already, or the list should be Series (rules 2 and 4).

**2. Known ideas that are named nowhere else can change the list.** This needs no tick. From test/:

    python3 -B -c "from catalogs import *
    print(catalog_text(*five_books(57)))
    print('known:', ', '.join(f'x{i}' for i in range(100)))" | ../tmp/main -

- It lists 32 sections in 11 weeks, at a cost of 366, and warns that x0 to x99 are named nowhere else.
- README.md says of such ideas, "They make no difference to the list". So the right list is the one
  without the `known:` line: 28 sections in 9 weeks, at 359. The two share only 8 sections.
- I only saw it where the search is cut short, and both lists keep the rules. On 180 such shelves, 100
  stray ideas changed the output of 27, for better or worse, and two changed none. Ten are enough on
  `five_books(203)`, where 1,200 becomes 1,212.

**3. An unused `-l` changes the report, and shows a section under an idea that it doesn't teach.**

    goals: sets / known: sets
    book: Three / section: Series / pages: 20 / assumes: limits / teaches: exp

- With `-l 5`, nothing is looked up, but "log: its explanation goes in a circle" gains the line
  "Three: Series assumes limits". Series doesn't teach log.
- The output without `-l` is right: "If none is needed, the option changes nothing" (README.md).

### For the owner to decide
README.md or NOTES.md allows each of these, but they could hurt.

- **A slip on a `teaches:` line gets no warning,** as one on `known:` does. With
  `teaches: a # nice proof` on a 2-page section, I was sent to a 90-page one for a, and told "No list
  costs less". With `-l 30`, I was told to look up `Ascoli's theorem`, though a 2-page section teaches
  `Ascoli’s theorem`, with a curly apostrophe.
- **Ticking off a week can make the rest dearer.** On a shelf too large to settle, each run searches
  afresh. On `five_books(250)`, ticking week 1 gave a list that cost 54 more than what was left of the
  old one. It happened in 9 of 28 weeks on four shelves, and 8 got cheaper.
- **Unrelated books weaken the search.** `five_books(30)` is settled at 186. With 2,000 more sections
  that lead to no goal, the search stops in half the time, at 187, and isn't sure.
- **A file whose lines end in a carriage return alone is read as one line.** If it begins with
  `goals:`, the whole file is one goal. With `-l`, I'm told to look that up, and the exit code is 0.
