# reading-path

Picks and orders sections from several textbooks to reach the ideas that you need. It skips what you
know or have read, counts shared background once, and charges for each change of notation. It prints
a weekly reading list that says which later step needs each section, and names the ideas that your
books can't reach. Where they fall short, it can tell you which ideas to look up elsewhere.

Build it with `stet build -o reading-path`, and try it:

    ./reading-path examples/spectral.txt

```text
Goals to reach: spectral theorem, Fredholm alternative
Reading: 6 sections in 3 weeks
Cost: 93 (83 pages, and 1 change of notation at 10)
No list costs less.

Week 1 (34 pages)
  1. Abbot, Linear Analysis: 2 Normed spaces (18 pages)
       bounded operators: needed by steps 2, 4
  2. Abbot, Linear Analysis: 7 Compact operators (16 pages)
       compact operators: needed by steps 5, 6

Week 2 (38 pages)
  -- Notation changes from Abbot, Linear Analysis to Brandt, Operators on Hilbert Space
  3. Brandt, Operators on Hilbert Space: I.1 Inner products (15 pages)
       Hilbert spaces: needed by step 4
       orthonormal bases: needed by step 5
  4. Brandt, Operators on Hilbert Space: II.2 Adjoints (9 pages)
       adjoints: needed by steps 5, 6
  5. Brandt, Operators on Hilbert Space: II.5 Diagonalization (14 pages)
       spectral theorem: a goal

Week 3 (11 pages)
  6. Brandt, Integral Equations: 3 The alternative (11 pages)
       Fredholm alternative: a goal

Out of reach
  K-theory: no section teaches it
```

## Your file

```text
# A line that begins with # is a comment. Indentation is up to you.
goals: spectral theorem
known: vector spaces, determinants

book: Linear Algebra
  section: 5 Eigenvalues
    pages: 20
    assumes: vector spaces, determinants
    teaches: eigenvalues, eigenvectors

book: Seminar notes
  notation: Linear Algebra
  section: Week 3
    pages: 6
    assumes: eigenvectors
    teaches: spectral theorem
```

- Commas separate ideas, except inside round, square or curly brackets, as in `(p,q)-forms`.
  Angle brackets don't keep a comma, so `⟨x,y⟩` and `<a,b>` are each two ideas.
- `goals:`, `known:`, `assumes:` and `teaches:` may be repeated.
- A remark can't follow a name on its line. A `#` there is part of the name, as in `#P-hardness`.
- Case and extra spaces don't matter, so `l^2` and `L^2` are one idea, with a warning. To keep them
  apart, write something like `little l^2`.
- Each section needs `pages:` (1 to 100,000) and `teaches:`.
- A section never teaches an idea that it assumes, even if its `teaches:` line names it. That holds
  for a ticked section, and on the way back round a circle, too.
- Each book has its own notation, named after it. To share one, put `notation:` above the book's
  first section, with another book's title or a name that you give to both.
- As you make progress, tick off what you've read and run it again.

## Ticking off what you've read

```text
section: 2 Normed spaces
  pages: 18
  teaches: Banach spaces, bounded operators
  read: yes
```

The `read:` line may stand anywhere in its section, once. `read: no` is the same as no line, and
case and extra spaces don't matter. A look-up can't be ticked, so put its idea on a `known:` line.

A ticked section is never on your list, and adds nothing to its cost or weeks. What it has taught
you counts as known, even if you skipped some of what it assumes. Steps and weeks start from 1, and
the list's first notation is still free. One line after the goals counts all your ticks, needed or
not:

    Already read: 2 sections (34 pages)

### Ticks in a circle

A circle teaches you nothing, ticked or not. A section's assumption is *circular* if it leads back
to that section: go from an idea to any section that teaches it, then to what that assumes, and so
on. Every section counts here, ticked or not, readable or not. Only ideas on `known:` lines stop the
way back.

A ticked section teaches you, at no cost, as soon as all its circular assumptions are known or
taught, even partway through the list. Its other assumptions are forgiven. It *waits* if, before the
list starts, it has something new to teach you and a circular assumption that you don't know. Each
waiting tick gets a warning.

Say that Logarithm assumes exp and teaches log, Exponential does the reverse, and you've ticked
both. If your goal is log, any way into the circle will do:

```text
Week 1 (30 pages)
  1. Three: Series (30 pages)
       exp: needed by a ticked section
```

A step shows only ideas that it teaches itself, and that you first meet there.

**Where books order their topics differently, a tick that's out of turn may wait.** If one builds
integrals on measures and another does the reverse, ticking the first book's integrals doesn't count
until you have measures. The way out is to put the idea that it waits for on a `known:` line. Ticks
that could have been read in some order never wait.

## Looking things up

Your books may assume ideas that none of them teaches. There are two ways to let the list send you
elsewhere for an idea, and both take from 1 to 100,000 pages:

- `-l N`, or `--look-up N`, allows any idea that no `teaches:` line names, at N pages each. It
  doesn't break a circle.
- A line such as `look up 60: K-theory, sheaves` allows those ideas at 60 pages each, with or
  without the option, and overrides its N. It may name any idea, even one in a circle. Like
  `known:`, it may stand anywhere and be repeated, but an idea can't be given two lengths.

The list then reaches every goal that your books and the allowed look-ups together can reach.
Looking up is a last resort, however much reading it would save: without any one of the list's
look-ups, the others and all your books would miss a goal. If none is needed, the option changes
nothing. Within that rule, look-ups and sections are chosen together, for the least cost.

```text
Goals to reach: Fredholm alternative
To look up: Ascoli's theorem
Reading: 2 sections and 1 look-up in 1 week
Cost: 45 (35 pages, and 1 change of notation at 10)
No list costs less.

Week 1 (35 pages)
  1. Analysis: 2 Normed spaces (18 pages)
       Banach spaces: needed by step 3
  2. Look up: Ascoli's theorem (6 pages)
       Ascoli's theorem: needed by step 3
  -- Notation changes from Analysis to Operators
  3. Operators: 3 The alternative (11 pages)
       Fredholm alternative: a goal
```

A look-up goes at the start of the list if a tick waits for it. Otherwise it goes just before the
first section that assumes its idea, or at the end if none does. Several at one place come in the
order that the file first names them. Its pages count like a section's, but it has no notation, so
it neither makes a change nor hides one. "Out of reach" is worked out as if you had learned the
list's look-ups, and no others.

## Warnings

After the list, standard error has a line for each idea that's written in more than one way, spacing
aside. It gives each spelling once, with the line where it first appears.

    reading-path: warning: taken as one idea: l^2 (line 2), L^2 (line 6)

Then one line lists the known ideas that no `goals:`, `assumes:` or `teaches:` line names, if there
are any. They make no difference to the list, so look for a misspelling, a remark after the name or
an invisible character.

    reading-path: warning: known, but named nowhere else: topolgy (line 2), grups (line 3)

Another does the same for the ideas on `look up` lines.

    reading-path: warning: to look up, but named nowhere else: K-thoery (line 2)

Last, each waiting tick gets a line, in the file's order, with its ideas in the order that it
assumes them.

    reading-path: warning: ticked, but in a circle: One: Logarithm waits for exp

Warnings change neither the list nor the exit code, even if they can't be written. A file that's
refused gets only its error.

## Options

| Option | Default | Meaning |
|-|-|-|
| `-w`, `--pages-per-week N` | 40 | The most that you can read in a week |
| `-s`, `--switch-cost N` | 10 | What one change of notation costs you, in pages |
| `-l`, `--look-up N` | off | Allow looking up any idea that no section teaches, at N pages each |
| `--effort N` | 1 | Search N times as long, up to 100 |

Give `-` as the file to read standard input. The exit code is 0 if every goal is reached, 1 if one
is out of reach, 2 for a mistake in the file or the options, and 3 if the list couldn't be written.
A closed pipe ends it with 141, and no error message.

A list costs its pages plus its changes of notation, and only lists with no section to spare and no
needless look-up are compared. Finding the cheapest is a hard problem, so the search stops after a
fixed amount of work for each unit of effort. That usually takes a few seconds, but half a minute if
each section assumes hundreds of ideas. On generated books that overlap heavily, it was enough to
say "No list costs less" for 70 sections, but not for 130.

When it isn't sure, it prints the cheapest list that it found, and a cost that no list can beat.
More effort never gives a dearer list, but it takes more memory: about 150 MB at `--effort 30`, on
180 sections.

If the sections of one notation reach every reachable goal by themselves, the list never costs more
than the pages that the goals rest on there, at any size, price or effort. Those are its sections
that teach a reachable goal that you don't know, and so on back through whatever they assume that
you don't know. That goes through a waiting tick in any notation, at no cost, to what it waits for.
A list's look-ups count as known here, and their pages come on top. The search also tries keeping to
two or more notations, but promises nothing there.

## Limits

- A slip on a `teaches:` line gets no warning, so the section is taken to teach some other idea.
- A lone carriage return counts as a space and doesn't end a line, so a file that has no line feeds
  is read as one line.
- Where the search is cut short, planning again after you've ticked off a week may make the rest of
  the list dearer.
- Where the search is cut short, books that have nothing to do with your goals may weaken it.

## What you can rely on

The proofs start from your file as it was read, and end at the text that's printed. What they say of
the report covers the runs that exit with 0 or 1. A look-up counts as a section below, except in
what's out of reach and in changes of notation. "Known" and "taught" include what your ticks have
taught you by then, and "your books" are the unticked sections, with the help of your ticks.

**Finding which assumptions are circular is only tested,** and the rules below take it on trust. If
you could have read the ticked sections in some order, knowing what each assumes, it's proved that
you get exactly their ideas, whichever are circular.

**Checked on every run,** by a check that's proved to accept only plans that keep these rules. If
the search ever proposed another, the program would stop without printing it.
- No section on the list is ticked.
- Every section comes after all that it assumes is known or taught.
- The list reaches every goal that your books and the allowed look-ups can reach.
- Without any one of its sections, no order of the others reaches all those goals.
- It only has look-ups that were allowed. Without any one of them, the others and all your books
  miss a goal. So you never look up an idea that those could teach you.
- The cost is the list's own pages, plus your price for each of its changes of notation. The cost
  that no list is said to beat is never above it.
- Look-ups aside, the cost is no more than the pages that the goals rest on in any notation that's
  enough by itself, once the list's look-ups are known.

**Proved**
- The ideas on your `known:` lines stay known. Ticks add only ideas that a ticked section teaches
  and doesn't assume. If you know all that it assumes, you get all that it teaches.
- A tick teaches you just when its circular assumptions are all known or taught. So ticks that only
  wait for each other teach you nothing.
- A warning is made for every tick that has something new to teach you when the list starts. Such a
  tick waits for just its circular assumptions that you don't know.
- `--look-up` allows just the ideas that no section teaches and no `look up` line allows, each at
  the length that you gave. Reading those lines is only tested.
- An idea is called out of reach exactly when no order of reading your books reaches it, once the
  list's look-ups are known. Unticked sections that explain each other in a circle don't reach it.
- Such an idea is shown with every section that teaches it, and with just those of the section's
  assumptions that are out of reach too.
- The exit code is 1 exactly when a goal is out of reach, even with every allowed look-up. Unless it
  crashes or fails the check above, a run only exits with an error if the options or the file were
  refused or couldn't be read, or the output couldn't be written.
- Every section on a list that passes the check names a goal, a later step or a waiting tick that
  needs it. It lists just the ideas that it teaches, that you first meet there, and that are goals,
  assumed or waited for, each with exactly the steps that assume it.
- No week has more pages than you asked for, and the weeks hold each section's full length, in the
  list's order. Only a section that's longer than a week is split, and each part takes up where the
  last one stopped. A week only ends when it's full, or when the next section would have to be split
  and could be read whole in the next.
- Standard output is those results and nothing else, in the words that src/wording.stet lays down.
  That covers the goal lines, "Already read", "To look up", the totals, the step and week numbers,
  the changes of notation, the parts of a split section and the "needed by" lines.
- A warning is made for every idea that was read with several spellings. Your known ideas are all
  checked, and if some are named by no goal or book, a warning is made that lists just those. That
  the ideas to look up are checked too, how warnings are worded, and that they're printed, is only
  tested.

The search can't read the clock or draw a fresh random seed, which the compiler enforces.

**Only tested**
- That "No list costs less" is true, and that no list beats the cost that's printed in its place.
  They're compared with a model that tries every order of up to 10 sections, and with a second that
  finds the least cost for up to 40 sections in 8 notations. Unrelated catalogs side by side take
  that to some 300 sections, where the search is cut short and only its bound is judged. With
  look-ups, a third tries every set of up to a dozen or so, on shelves of up to 40 sections. All
  three are also given shelves with ticks in circles.
- That the search's plan passes the check, so that you get a list at all.
- Which assumptions are circular. The whole output is compared with a model's, on generated files
  that are thick with ticked circles. Without circles, ticking gives the same output as copying the
  ideas to a `known:` line.
- That no tick puts a goal out of reach, and that ticking a list and putting its look-ups on a
  `known:` line gives you every goal that it promised.
- That ideas which are only on `known:` or `look up` lines don't change the list, wherever the
  search stops. They're taken out before it starts.
- Where each look-up is placed and how it's named, and that the option changes nothing if none is
  needed.
- Whether an idea that's out of reach is said to be in a circle, and that ideas and steps are listed
  once each and in order. The whole output is compared with a model's, on generated files.
- That `--effort` takes the search further, and never gives a dearer list or a lower bound than less
  of it did. That a search that's cut short gives the same list each time.
- That a book which is cut into two to four volumes gives a list no dearer than those volumes alone
  would, on six generated shelves of some 300 to 600 sections.
- That a short search keeps within a memory limit, even when many sections teach one idea.
- The warnings: which spellings the file has and on what lines, and how they're ordered, worded and
  printed. They're compared with a model's, on generated files.
- Reading the file and the options, including which names mean the same idea or notation.
