// Ticks in a circle: when they wait, what they teach, and what she's told of them.
import server/scenarios { CommandResult, run_command }
import ../main { warning, with_tool }
import ../samples { catalog_text }

const logarithm = """
  book: One
    section: Logarithm
      pages: 5
      assumes: exp
      teaches: log
      read: yes
  book: Two
    section: Exponential
      pages: 5
      assumes: log
      teaches: exp

  """

const both_ticked = logarithm + "read: yes\n"
const unreadable_series = "book: Three\nsection: Series\npages: 20\nassumes: limits\nteaches: exp\n"
const two_ways_in = "book: Three\nsection: Series\npages: 30\nteaches: exp\nsection: Integral\npages: 40\nteaches: log\n"

fn waits(tick: Str, ideas: Str) -> Text {
  warning("ticked, but in a circle: {tick} waits for {ideas}")
}

fn both_wait() -> Text {
  waits("One: Logarithm", "exp") + waits("Two: Exponential", "log")
}

test "a ticked circle teaches nothing until a section or a look-up leads into it" with scenarios {
  input = catalog_text("goals: a", ["A 1 b>a read", "B 1 a>b read"])
  stdout = """
    Goals out of reach: a
    Already read: 2 sections (2 pages)

    Out of reach
      a (a goal): its explanation goes in a circle
        A: 0 assumes b
      b: its explanation goes in a circle
        B: 1 assumes a

    """
  with_tool(() => {
    stderr = waits("A: 0", "b") + waits("B: 1", "a")
    expect run_command("-", input: input) == CommandResult { exit_code: 1, stdout, stderr }
    expect run_command("-", input: input + "book: C\nsection: 2\npages: 9\nteaches: a, b").stdout
      .ends_with("""
        Week 1 (9 pages)
          1. C: 2 (9 pages)
               a: a goal, and needed by a ticked section
               b: needed by a ticked section

        """)
    expect run_command("-", input: input + "look up 5: a\nlook up 6: b").stdout
      .ends_with("  1. Look up: a (5 pages)\n       a: a goal, and needed by a ticked section\n")
  })
}

test "a goal that only a circle explains is out of reach, however much of it she has ticked"
    with scenarios {
  stdout = """
    Goals out of reach: exp
    Already read: 1 section (5 pages)

    Out of reach
      exp (a goal): its explanation goes in a circle
        Two: Exponential assumes log
        Three: Series assumes limits
      log: its explanation goes in a circle
        One: Logarithm assumes exp
      limits: no section teaches it

    """
  with_tool(() => {
    expect run_command("-", input: "goals: exp\n" + logarithm + unreadable_series)
      == CommandResult { exit_code: 1, stdout, stderr: waits("One: Logarithm", "exp") }
    expect run_command("-", input: "goals: exp\n" + both_ticked + unreadable_series)
      == CommandResult {
        exit_code: 1,
        stdout: stdout.replace("1 section (5 pages)", "2 sections (10 pages)"),
        stderr: both_wait(),
      }
  })
}

test "a way in that she doesn't take doesn't break a circle" with scenarios {
  input = "goals: exp\n" + logarithm + "book: Three\nsection: Series\npages: 20\nteaches: exp\n"
  stdout = """
    Goals to reach: exp
    Already read: 1 section (5 pages)
    Reading: 1 section in 1 week
    Cost: 20 (20 pages, and no change of notation)
    No list costs less.

    Week 1 (20 pages)
      1. Three: Series (20 pages)
           exp: a goal, and needed by a ticked section

    """
  with_tool(() => {
    expect run_command("-", input: input)
      == CommandResult { stdout, stderr: waits("One: Logarithm", "exp") }
  })
}

test "an option to look up that isn't used changes nothing about a ticked circle" with scenarios {
  input = "goals: sets\nknown: sets\n" + both_ticked + unreadable_series
  stdout = """
    Goals already known: sets
    Already read: 2 sections (10 pages)

    Out of reach
      exp: its explanation goes in a circle
        Two: Exponential assumes log
        Three: Series assumes limits
      log: its explanation goes in a circle
        One: Logarithm assumes exp
      limits: no section teaches it

    """
  with_tool(() => {
    expect run_command(each("-", "- -l 5"), input: input)
      == CommandResult { stdout, stderr: both_wait() }
  })
}

test "one way into a ticked circle is enough" with scenarios {
  stdout = """
    Goals to reach: exp, log
    Already read: 2 sections (10 pages)
    Reading: 1 section in 1 week
    Cost: 30 (30 pages, and no change of notation)
    No list costs less.

    Week 1 (30 pages)
      1. Three: Series (30 pages)
           exp: a goal, and needed by a ticked section

    """
  with_tool(() => {
    expect run_command("-", input: "goals: exp, log\n" + both_ticked + two_ways_in)
      == CommandResult { stdout, stderr: both_wait() }
  })
}

test "the cheapest way into a ticked circle may be by another idea than the goal" with scenarios {
  stdout = """
    Goals to reach: log
    Already read: 2 sections (10 pages)
    Reading: 1 section in 1 week
    Cost: 30 (30 pages, and no change of notation)
    No list costs less.

    Week 1 (30 pages)
      1. Three: Series (30 pages)
           exp: needed by a ticked section

    """
  with_tool(() => {
    expect run_command("-", input: "goals: log\n" + both_ticked + two_ways_in)
      == CommandResult { stdout, stderr: both_wait() }
  })
}

test "what a tick teaches partway through the list lets her read on, and no step is credited with it"
    with scenarios {
  input = catalog_text("goals: a, g", ["A 1 b>a read", "B 1 a>b read", "C 2 a>g"])
  by_book = """
    Week 1 (11 pages)
      1. C: 3 (9 pages)
           b: needed by a ticked section
      2. C: 2 (2 pages)
           g: a goal

    """
  by_look_up = """
    Goals to reach: a, g
    Already read: 2 sections (2 pages)
    To look up: b
    Reading: 1 section and 1 look-up in 1 week
    Cost: 7 (7 pages, and no change of notation)
    No list costs less.

    Week 1 (7 pages)
      1. Look up: b (5 pages)
           b: needed by a ticked section
      2. C: 2 (2 pages)
           g: a goal

    """
  with_tool(() => {
    way_in = "section: 3\npages: 9\nteaches: b\n" + each("", "look up 1: a", "look up 1: b")
    result = run_command("-", input: input + way_in)
    expect result.exit_code == 0 and result.stdout.ends_with(by_book)
    expect run_command("-", input: input + "look up 5: b")
      == CommandResult { stdout: by_look_up, stderr: waits("A: 0", "b") + waits("B: 1", "a") }
  })
}

test "what a tick teaches after a look-up isn't out of reach" with scenarios {
  stdout = """
    Goals to reach: exp
    Already read: 2 sections (10 pages)
    To look up: exp
    Reading: 0 sections and 1 look-up in 1 week
    Cost: 5 (5 pages, and no change of notation)
    No list costs less.

    Week 1 (5 pages)
      1. Look up: exp (5 pages)
           exp: a goal, and needed by a ticked section

    """
  with_tool(() => {
    expect run_command("-", input: "goals: exp\nlook up 5: exp\nlook up 7: log\n" + both_ticked)
      == CommandResult { stdout, stderr: both_wait() }
  })
}

test "a tick waits for all its circular assumptions and no others, and its look-up comes first"
    with scenarios {
  input = """
    goals: roots of unity
    look up 20: cosine
    book: Trigonometry
      section: Euler's formula
        pages: 5
        assumes: sine, series, cosine
        teaches: complex exp
        read: yes
      section: Waves
        pages: 5
        assumes: complex exp
        teaches: sine, cosine
        read: yes
    book: Geometry
      section: Triangles
        pages: 3
        teaches: sine
      section: Series
        pages: 9
        teaches: series
      section: Roots of unity
        pages: 6
        assumes: complex exp
        teaches: roots of unity
    """
  stdout = """
    Goals to reach: roots of unity
    Already read: 2 sections (10 pages)
    To look up: cosine
    Reading: 2 sections and 1 look-up in 1 week
    Cost: 29 (29 pages, and no change of notation)
    No list costs less.

    Week 1 (29 pages)
      1. Look up: cosine (20 pages)
           cosine: needed by a ticked section
      2. Geometry: Triangles (3 pages)
           sine: needed by a ticked section
      3. Geometry: Roots of unity (6 pages)
           roots of unity: a goal

    """
  stderr = waits("Trigonometry: Euler's formula", "sine, cosine")
    + waits("Trigonometry: Waves", "complex exp")
  with_tool(() => {
    expect run_command("-", input: input) == CommandResult { stdout, stderr }
  })
}

test "a tick that's out of turn waits, where books order their topics differently" with scenarios {
  input = """
    goals: dominated convergence
    book: Measure First
      section: 1 Measures
        pages: 10
        teaches: measure
      section: 2 Integration
        pages: 10
        assumes: measure
        teaches: integral
        read: yes
      section: 3 Limits
        pages: 7
        assumes: measure, integral
        teaches: dominated convergence
    book: Integral First
      section: 1 The Daniell integral
        pages: 12
        teaches: integral
      section: 2 Measure from integrals
        pages: 9
        assumes: integral
        teaches: measure
        read: yes
    """
  stdout = """
    Goals to reach: dominated convergence
    Already read: 2 sections (19 pages)
    Reading: 2 sections in 1 week
    Cost: 17 (17 pages, and no change of notation)
    No list costs less.

    Week 1 (17 pages)
      1. Measure First: 1 Measures (10 pages)
           measure: needed by step 2, and needed by a ticked section
      2. Measure First: 3 Limits (7 pages)
           dominated convergence: a goal

    """
  stderr = waits("Measure First: 2 Integration", "measure")
    + waits("Integral First: 2 Measure from integrals", "integral")
  with_tool(() => {
    expect run_command("-", input: input) == CommandResult { stdout, stderr }
  })
}

test "a known: line for what a tick waits for is the way out" with scenarios {
  input = """
    goals: dominated convergence, integral
    known: measure
    book: Measure First
      section: 1 Measures
        pages: 10
        teaches: measure
      section: 2 Integration
        pages: 10
        assumes: measure
        teaches: integral
        read: yes
      section: 3 Limits
        pages: 7
        assumes: measure, integral
        teaches: dominated convergence
    book: Integral First
      section: 1 The Daniell integral
        pages: 12
        teaches: integral
      section: 2 Measure from integrals
        pages: 9
        assumes: integral
        teaches: measure
        read: yes
    """
  stdout = """
    Goals to reach: dominated convergence
    Goals already known: integral
    Already read: 2 sections (19 pages)
    Reading: 1 section in 1 week
    Cost: 7 (7 pages, and no change of notation)
    No list costs less.

    Week 1 (7 pages)
      1. Measure First: 3 Limits (7 pages)
           dominated convergence: a goal

    """
  with_tool(() => {
    expect run_command("-", input: input) == CommandResult { stdout }
  })
}

test "out of reach, a waiting tick shows its forgiven assumptions too, though its warning doesn't"
    with scenarios {
  input = """
    goals: log
    book: One
      section: Logarithm
        pages: 5
        assumes: limits, exp
        teaches: log
        read: yes
    book: Two
      section: Exponential
        pages: 5
        assumes: log
        teaches: exp
    """
  stdout = """
    Goals out of reach: log
    Already read: 1 section (5 pages)

    Out of reach
      log (a goal): its explanation goes in a circle
        One: Logarithm assumes limits, exp
      limits: no section teaches it
      exp: its explanation goes in a circle
        Two: Exponential assumes log

    """
  stderr = waits("One: Logarithm", "exp")
  with_tool(() => {
    expect run_command("-", input: input) == CommandResult { exit_code: 1, stdout, stderr }
  })
}
