# Reviews

## 2027-01-09, after the ticket on ticking

**Tried,** through the built program:
- 20,000 small shelves, ticked in an order that can be read, against a brute force. The cost and the
  exit code always agreed.
- 40,000 with random ticks and look-ups, each run again with its list ticked off. None crashed, sent
  me to a ticked section or changed a warning. Many with a ticked circle contradicted themselves.
- Odd `read:` lines, CRLF, a BOM, bad UTF-8, text that resembles a tick, the same content twice, a
  link, a folder, a full disk, and the output piped back in. All were right.
- Five books that order their topics differently (up to 7,600 sections), a ticked backward chain of
  10,000 and a ticked ring of 3,000. None took 2 s.

Every bug needs a tick in a circle. Each input below is this file, followed by the lines shown, and
is run with no options. A `/` stands for a new line.

```text
book: One
  section: Logarithm
    pages: 5
    assumes: exp
    teaches: log
    read: yes
book: Two
  section: Exponential
    pages: 5
    assumes: log
    teaches: exp
    read: yes
```

### Bugs, worst first

**1. Ticking the section that the list asked for puts the goal out of reach.**

    goals: exp / book: Three / section: Series / pages: 20 / assumes: limits / teaches: exp

- Without the tick on Exponential, it lists that section alone, with "exp: a goal", and exits with 0.
  With the tick, it says "Goals out of reach: exp", calls log out of reach too, and exits with 1.
- The two runs should agree on whether exp can be reached: "No tick puts a goal out of reach"
  (NOTES.md, rule 11). By SPEC.md the first is the wrong one, since Series can't be read, and so only
  the circle explains exp. NOTES.md does call such a section a way in, so its two rules conflict.

**2. The list has a section to spare, or a needless look-up, when a ticked circle has two ways in.**

    goals: exp, log / book: Three / section: Series / pages: 30 / teaches: exp
    section: Integral / pages: 40 / teaches: log

- It lists both, at 70 pages, and says "No list costs less."
- Series alone is right, at 30. Tick it, and the program says "Goals already known: exp, log". So
  Integral could be removed, which SPEC.md and rule 3 forbid.
- Likewise, `goals: exp, log / look up 5: exp, log` looks up both, against rule 10. With
  `look up 5: exp`, that one look-up reaches both goals.

**3. "No list costs less" is false when the cheap way into a ticked circle is by another idea.**

    goals: log / book: Three / section: Series / pages: 1 / teaches: exp
    section: Integral / pages: 100 / teaches: log

- It lists Integral, at 100 pages in 3 weeks, and says "No list costs less."
- Series is right, at 1 page (rule 5). Tick it, and the program says "Goals already known: log".
- It also happens where only the ticked sections teach the goal. Take two ticked circles, a with b
  and p with q, and `goals: b, q`. One more book teaches a in 100 pages, p in 1, and a in 1 assuming
  q. It says that no list costs less than 101, but ticking the two 1-page sections gives both goals.

**4. An idea is called out of reach although the list's look-up reaches it.**

    goals: exp / look up 5: exp, log

- It looks up exp, and then prints "Out of reach", "log: its explanation goes in a circle" and
  "One: Logarithm assumes exp".
- Nothing is out of reach. README.md works that out "as if you knew the list's look-ups" (rule 4),
  and with `known: exp` the program names nothing. Nor does it with `look up 5: exp` alone.

### For the owner to decide
README.md or NOTES.md allows each of these, but they could hurt.

- **Ticks in a circle are ignored without a word,** though "Already read" counts them. Books that
  order their topics differently can make one large circle. On six such shelves of about 385
  sections, I ticked a random half. On three, the list had 20 to 28 sections, where copying the ideas
  to `known:` left at most one. Ticking long runs of two books lost nothing. Should a warning name
  the ticks that didn't count, or should every tick count, as the ticket's words suggest?
- **Following the list can send you back to the same idea.** In bug 1, drop `assumes: limits`. The
  list is Exponential. Tick it, and you're sent to 20 pages of Series for exp, and log is no longer
  known. Being sent back is what the ticket set out to end.
- **A list can be finished without reaching its goal.** One ticked section assumes b and c and
  teaches a, and another does the reverse. Unread ones teach b in 3 pages and c in 50. For
  `goals: a`, the list is the 3 pages, with "a: a goal". Tick them, and it asks for the other 50.
- **A way in that's never taken breaks a circle.** Without the tick on Exponential, `goals: exp` is
  out of reach. Add `look up 50: exp`, and the list is Exponential alone, with no look-up. So the
  circle is all that teaches exp, and nothing says so.
