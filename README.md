# reading-path

reading-path is a command for a student who has to learn a few ideas, and has several textbooks that
lead to them. You list the books' sections, what you know and what you want to reach. It picks the
sections to read, puts them in order and divides them into weeks. It skips what you know or have
read, counts shared background once, and charges for each change between authors' notations.

## A first list

Write down your goals, what you know and your books in a text file. This is examples/first.txt:

```text
goals: spectral theorem
known: vector spaces

book: Analysis
  section: 2 Normed spaces
    pages: 18
    assumes: vector spaces
    teaches: bounded operators
  section: 7 Compact operators
    pages: 16
    assumes: bounded operators
    teaches: compact operators
  section: 8 Spectra
    pages: 45
    assumes: compact operators
    teaches: spectral theorem

book: Operators
  section: 1 Adjoints
    pages: 9
    assumes: bounded operators
    teaches: adjoints
  section: 5 Diagonalization
    pages: 14
    assumes: compact operators, adjoints
    teaches: spectral theorem
```

Build the program with `stet build -o reading-path`, and run it on the file:

```text
$ ./reading-path examples/first.txt
Goals to reach: spectral theorem
Reading: 4 sections in 2 weeks
Cost: 67 (57 pages, and 1 change of notation at 10)
No list costs less.

Week 1 (34 pages)
  1. Analysis: 2 Normed spaces (18 pages)
       bounded operators: needed by steps 2, 3
  2. Analysis: 7 Compact operators (16 pages)
       compact operators: needed by step 4

Week 2 (23 pages)
  -- Notation changes from Analysis to Operators
  3. Operators: 1 Adjoints (9 pages)
       adjoints: needed by step 4
  4. Operators: 5 Diagonalization (14 pages)
       spectral theorem: a goal
```

The list leaves Analysis after two sections, because 23 pages of Operators and a change of notation
cost less than the 45 pages of Spectra. There is a larger shelf to try in examples/spectral.txt.

Under each step are the ideas that you first meet there, and the goals or later steps that need
them. A step shows only ideas that it teaches itself, and leaves out those that nothing needs.

A section is split only if it's longer than a week. A week ends when it's full, or when the next
section doesn't fit in it but can be read whole in the next.

If your books can't reach some ideas, the list ends by naming them under "Out of reach". Each is
shown with the sections that would teach it, and those of their assumptions that are out of reach
too. The list still covers the goals that can be reached.

## Your file

- Indentation is up to you, and a line that begins with `#` is a comment.
- Commas separate ideas, except inside round, square or curly brackets, as in `(p,q)-forms`.
  Angle brackets don't keep a comma, so `⟨x,y⟩` and `<a,b>` are each two ideas.
- `goals:`, `known:`, `assumes:` and `teaches:` may be repeated.
- A remark can't follow a name on its line. A `#` there is part of the name, as in `#P-hardness`.
- Case and extra spaces don't matter, so `l^2` and `L^2` are one idea, with a warning. To keep them
  apart, write something like `little l^2`.
- Each section needs `pages:` (1 to 100,000) and `teaches:`.
- A section never teaches an idea that it assumes, even if its `teaches:` line names it. That holds
  for a ticked section, and on the way back round a circle, too.
- Each book has its own notation, named after it. To share one, put `notation:` above the book's
  first section, with another book's title or a name that you give to both.
- As you make progress, tick off what you've read and run it again.

## Ticking off what you've read

To tick a section, add a `read: yes` line to it:

```text
section: 2 Normed spaces
  pages: 18
  teaches: Banach spaces, bounded operators
  read: yes
```

The `read:` line may stand anywhere in its section, once. `read: no` is the same as no line, and
case and extra spaces don't matter. A look-up can't be ticked, so put its idea on a `known:` line.

A ticked section is never on your list, and adds nothing to its cost or weeks. What it has taught
you counts as known, even if you skipped some of what it assumes. Steps and weeks start from 1, and
the list's first notation is still free. One line after the goals counts all your ticks, needed or
not:

    Already read: 2 sections (34 pages)

### Ticks in a circle

A circle teaches you nothing, ticked or not. A section's assumption is *circular* if it leads back
to that section: go from an idea to any section that teaches it, then to what that assumes, and so
on. Every section counts here, ticked or not, readable or not. Only ideas on `known:` lines stop the
way back.

A ticked section teaches you, at no cost, as soon as all its circular assumptions are known or
taught, even partway through the list. Its other assumptions are forgiven. It *waits* if, before the
list starts, it has something new to teach you and a circular assumption that you don't know. Each
waiting tick gets a warning.

Say that Logarithm assumes exp and teaches log, Exponential does the reverse, and you've ticked
both. If your goal is log, any way into the circle will do. The list may send you to a third section
that teaches exp, and say "exp: needed by a ticked section".

**Where books order their topics differently, a tick that's out of turn may wait.** If one builds
integrals on measures and another does the reverse, ticking the first book's integrals doesn't count
until you have measures. The way out is to put the idea that it waits for on a `known:` line. Ticks
that could have been read in some order never wait.

## Looking things up

Your books may assume ideas that none of them teaches. There are two ways to let the list send you
elsewhere for an idea, and both take from 1 to 100,000 pages:

- `-l N`, or `--look-up N`, allows any idea that no `teaches:` line names, at N pages each. It
  doesn't break a circle.
- A line such as `look up 60: K-theory, sheaves` allows those ideas at 60 pages each, with or
  without the option, and overrides its N. It may name any idea, even one in a circle. Like
  `known:`, it may stand anywhere and be repeated, but an idea can't be given two lengths.

The list then reaches every goal that your books and the allowed look-ups together can reach.
Looking up is a last resort, however much reading it would save: without any one of the list's
look-ups, the others and all your books would miss a goal. If none is needed, the option changes
nothing. Within that rule, look-ups and sections are chosen together, for the least cost.

In examples/look_up.txt, no section teaches Ascoli's theorem:

```text
goals: Fredholm alternative

book: Analysis
  section: 2 Normed spaces
    pages: 18
    teaches: Banach spaces

book: Operators
  section: 3 The alternative
    pages: 11
    assumes: Banach spaces, Ascoli's theorem
    teaches: Fredholm alternative
```

```text
$ ./reading-path examples/look_up.txt --look-up 6
Goals to reach: Fredholm alternative
To look up: Ascoli's theorem
Reading: 2 sections and 1 look-up in 1 week
Cost: 45 (35 pages, and 1 change of notation at 10)
No list costs less.

Week 1 (35 pages)
  1. Analysis: 2 Normed spaces (18 pages)
       Banach spaces: needed by step 3
  2. Look up: Ascoli's theorem (6 pages)
       Ascoli's theorem: needed by step 3
  -- Notation changes from Analysis to Operators
  3. Operators: 3 The alternative (11 pages)
       Fredholm alternative: a goal
```

A look-up goes at the start of the list if a tick waits for it. Otherwise it goes just before the
first section that assumes its idea, or at the end if none does. Several at one place come in the
order that the file first names them. Its pages count like a section's, but it has no notation, so
it neither makes a change nor hides one. "Out of reach" is worked out as if you had learned the
list's look-ups, and no others.

## Warnings

After the list, standard error has a line for each idea that's written in more than one way, spacing
aside. It gives each spelling once, with the line where it first appears.

    reading-path: warning: taken as one idea: l^2 (line 2), L^2 (line 6)

Then one line lists the known ideas that no `goals:`, `assumes:` or `teaches:` line names, if there
are any. These *strays* make no difference to the list, so look for a misspelling, a remark after
the name or an invisible character.

    reading-path: warning: known, but named nowhere else: topolgy (line 2), grups (line 3)

Another does the same for the ideas on `look up` lines.

    reading-path: warning: to look up, but named nowhere else: K-thoery (line 2)

Last, each waiting tick gets a line, in the file's order, with its ideas in the order that it
assumes them.

    reading-path: warning: ticked, but in a circle: One: Logarithm waits for exp

Warnings change neither the list nor the exit code, even if they can't be written. A file that's
refused gets only its error.

## Options

| Option | Default | Meaning |
|-|-|-|
| `-w`, `--pages-per-week N` | 40 | The most that you can read in a week |
| `-s`, `--switch-cost N` | 10 | What one change of notation costs you, in pages |
| `-l`, `--look-up N` | off | Allow looking up any idea that no section teaches, at N pages each |
| `--effort N` | 1 | Search N times as long, up to 100 |

Give `-` as the file to read standard input. The exit code is 0 if every goal is reached, 1 if one
is out of reach, 2 for a mistake in the file or the options, and 3 if the list couldn't be written.
A closed pipe ends it with 141, and no error message.

A list costs its pages plus its changes of notation, and only lists with no section to spare and no
needless look-up are compared. Finding the cheapest is a hard problem, so the search stops after a
fixed amount of work for each unit of effort. That usually takes a few seconds, but half a minute if
each section assumes hundreds of ideas. On generated books that overlap heavily, it was enough to
say "No list costs less" for 70 sections, but not for 130.

When it isn't sure, it prints the cheapest list that it found, and a cost that no list can beat.
More effort never gives a dearer list or lowers that cost, but it takes more memory: about 150 MB at
`--effort 30`, on 180 sections.

**The one-notation limit.** If the sections of one notation reach every reachable goal by
themselves, the list never costs more than the pages that the goals rest on there, at any size,
price or effort. Those are its sections that teach a reachable goal that you don't know, and so on
back through whatever they assume that you don't know. That goes through a waiting tick in any
notation, at no cost, to what it waits for. A list's look-ups count as known here, and their pages
come on top. The search also tries keeping to two or more notations, but promises nothing there.

## Limits

- A slip on a `teaches:` line gets no warning, so the section is taken to teach some other idea.
- A lone carriage return counts as a space and doesn't end a line, so a file that has no line feeds
  is read as one line.
- Where the search is cut short, planning again after you've ticked off a week may make the rest of
  the list dearer.
- Where the search is cut short, books that have nothing to do with your goals may weaken it.

## What you can rely on

Some rules are proved for every file, and others are only tested on examples and generated shelves.
The proofs take two things on trust, which are only tested: that your file and options were read
correctly, and that the right assumptions were found to be circular.

**These rules are checked on every run.** The search itself isn't proved, but the check of its list
is. The program would stop before it printed a list that broke one of them.

- No section on the list is ticked, and each comes after all that it assumes is known or taught.
- The list reaches every goal that your books, your ticks and the allowed look-ups can reach.
- No step could be left out, and each look-up is one that you allowed and can't do without.
- The cost is the list's own pages plus your price for each change of notation, and it keeps to the
  one-notation limit.

**These rules are proved.**

- A tick teaches you just when its circular assumptions are all known or taught. If you know all
  that it assumes, you get all that it teaches.
- `--look-up` allows just the ideas that no `teaches:` or `look up` line names.
- An idea is called out of reach exactly when your books and ticks can't reach it, once the list's
  look-ups are known, and it's shown with every section that would teach it. If the output is
  written in full, the exit code is 1 exactly when a goal is among those ideas.
- Every step names a goal, a later step or a waiting tick that needs it, and what it says is true.
- No week has more pages than you asked for, and the weeks hold every page of the list, in order.
  Only a section that's longer than a week is split.
- The printed list gives these results and nothing else.
- A warning is made for each idea that was read with several spellings, for the strays among your
  known ideas, and for each tick that waits.

**These rules are only tested.**

- "No list costs less" is true, and so is the cost that no list is said to beat. Both are compared
  with slow, exact answers, on shelves of up to a few hundred sections.
- The search finds a list that passes the check, so that you get one at all.
- The same file gives the same list, and more effort never gives a dearer one. Neither a stray nor a
  `--look-up` that isn't needed changes it.
- No tick puts a goal out of reach. Once you've ticked your list and put its look-ups on a `known:`
  line, you know every goal that it promised.
- Look-ups are in the right places, and the right ideas are said to be in a circle.
- Warnings are worded and printed as shown, and cover the strays on `look up` lines too.

## Changing the program

Run `stet prove --thorough`, and then `stet test --thorough --scripts`. NOTES.md has the rules that
a change has to keep. The tests in src/command/ run the whole command, with a file for each group of
rules. They compare it with the slow models in src/models/. The scripts in test/ try the built
program on large shelves.
