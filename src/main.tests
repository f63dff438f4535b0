// These tests run the real main on a simulated machine.
import random
import server/scenarios { CommandResult, run_command }
import ./catalog { Catalog, Section }
import ./model { cost_of, ideas_from, small_shelf }
import ./printout {
  Printout, file_for, ideas_in_file, printed_order, tick_line, waiting_lines, with_own_books,
}
import ./samples { catalog_text }
import ./shortfall { Shortfall }
import ./ticked { counted, is_waited_for, waiting_ticks, with_ticked_circles, with_ticks }
import ./wide_model { least_cost, unreachable_ideas, wide_shelf }

pub const one_section = "goals: a\nbook: B\nsection: 1\npages: 5\nteaches: a\n"

pub fn with_tool(scene: fn()) {
  scenarios.run(main, autostart: false, files: [("books.txt", one_section)], scene)
}

pub fn refusal(message: Str) -> CommandResult {
  CommandResult { exit_code: 2, stderr: "reading-path: {message}\n" }
}

pub fn warning(message: Str) -> Text { "reading-path: warning: {message}\n" }

test "reads a file or standard input" with scenarios {
  with_tool(() => {
    expect run_command("books.txt").stdout.contains("1. B: 1 (5 pages)")
    expect run_command("-", input: one_section) == run_command("books.txt")
  })
}

test "bad input prints one line and exits with 2" with scenarios {
  with_tool(() => {
    expect run_command("x") == refusal("\"x\": no such file or folder")
    expect run_command("-", input: "goals: a\n\npages: 3")
      == refusal("line 3: this line needs a section: line above it")
    expect run_command("-", input: "")
      == refusal("there are no goals, so add a line such as \"goals: spectral theorem\"")
  })
}

test "the effort is from 1 to 100, and makes no difference to a list that's settled"
    with scenarios {
  with_tool(() => {
    expect run_command("books.txt --effort {each(1, 100)}") == run_command("books.txt")
    for effort in [0, 101] {
      refused = run_command("books.txt --effort {effort}")
      expect refused.exit_code == 2 and refused.stdout == "" and refused.stderr.contains("--effort")
    }
  })
}

pub const example: [u8] = embed "../examples/spectral.txt"
const example_output: [u8] = embed "../examples/spectral.out"

test "the README's example" with scenarios {
  with_tool(() => {
    result = run_command("-", input: example)
    expect result.exit_code == 0 and result.stdout.bytes == example_output
    expect run_command("- --switch-cost 0", input: example).stdout.contains("Cost: 79 (79 pages")
  })
}

// Returns what was printed.
fn check_printout(take catalog: Catalog, weekly_pages: Int, switch_cost: Int) -> Text {
  shelf = with_own_books(catalog)
  result = run_command("- -w {weekly_pages} -s {switch_cost}", input: file_for(shelf))
  order = printed_order(shelf, result.stdout)
  unreachable = unreachable_ideas(counted(shelf))
  expected = Printout {
    shelf,
    counted: counted(shelf),
    order,
    unreachable,
    weekly_pages,
    switch_cost,
  }

  exit_code: u8 = if shelf.goals.any(goal => unreachable.has(goal)) { 1 } else { 0 }
  expect result == CommandResult { exit_code, stdout: expected.text(), stderr: expected.warnings() }
  expect cost_of(shelf, order, switch_cost) == least_cost(counted(shelf), switch_cost)
  result.stdout
}

type FewPages = Int where 1 <= it <= 25
type Charge = Int where 0 <= it <= 20

test "the whole output is the model's" (seed: u32, weekly_pages: FewPages, switch_cost: Charge)
    with scenarios {
  with_tool(() => {
    _ = check_printout(small_shelf(seed), weekly_pages, switch_cost)
  })
}

test "the same is true of 200 shelves, which have every kind of line between them" with scenarios {
  set_time_limit(120s)
  with_tool(() => {
    var printed = "", rng = random.new(1)
    for seed in 0..100 {
      printed.add(check_printout(small_shelf(u32(seed)), 1 + seed % 12, seed % 7))

      // With sections missing, there are long circles and ideas that nothing teaches.
      var shelf = wide_shelf(u32(seed))
      if seed % 2 == 0 {
        shelf.sections = rng.sample(shelf.sections, shelf.sections.size / 2)
      }

      printed.add(check_printout(shelf, 1 + seed % 25, seed % 11))
    }

    phrases: List<Str> = [
      "Goals already known",
      "Goals out of reach",
      "no change of",
      "1 change of",
      "3 changes of",
      "(first ",
      "(next ",
      "(last ",
      "a goal, and needed by steps",
      "(a goal): no section",
      "goes in a circle",
      "rests on ideas",
    ]
    for phrase in phrases { expect printed.contains(phrase) }
  })
}

test "the same is true of a list with two-digit steps, and thousands of pages" with scenarios {
  var shelf = Catalog { ideas: [], notations: ["A", "B"], sections: [], known: [], goals: [11, 5] }
  for id in 0..12 {
    shelf.ideas.push("idea {id}")
    shelf.sections.push(Section {
      book: "",
      title: "{id}",
      notation: id / 4 % 2,
      pages: Pages(1 + 400 * id),
      assumes: List.filled_by(id, idea => Size(idea)),
      teaches: [id],
    })
  }

  with_tool(() => {
    expect check_printout(shelf, 1_500, 1_000)
      .contains("  12. Volume 11: 11 (next 1,500 of 4,401 pages)")
  })
}

// Returns what was printed. With the option, some of the look up lines are left out.
fn check_look_ups(
  take books: Catalog,
  seed: u32,
  option: Pages?,
  weekly_pages: Int,
  switch_cost: Int,
) -> Text {
  var shortfall = Shortfall(with_own_books(books), seed)
  if option is not none {
    shortfall.allowed = shortfall.allowed.last_items(Int(seed) % 4)
  }

  input = file_for(shortfall.catalog())
  look_up_lines = shortfall.allowed.map(each => each.idea)
  shortfall.file_order = ideas_in_file(shortfall.catalog())
  var command = "- -w {weekly_pages} -s {switch_cost}"
  if option is some(pages) {
    command.add(" -l {pages}")
    shortfall.allow_untaught(pages)
  }

  result = run_command(command, input: input)
  shelf = shortfall.catalog()
  order = printed_order(shelf, result.stdout)
  shortfall.books = counted(shortfall.books)
  _ = shortfall.check(order, shortfall.least_cost(switch_cost), switch_cost)

  reached = ideas_from(shortfall.knowing(shortfall.look_ups_in(order)), shortfall.books.sections)
  unreachable = shortfall.file_order.filter(idea => not reached.has(idea))
  expected = Printout {
    shelf,
    counted: counted(shelf),
    look_up_lines,
    order,
    unreachable,
    weekly_pages,
    switch_cost,
  }

  exit_code: u8 = if shelf.goals.any(goal => unreachable.has(goal)) { 1 } else { 0 }
  expect result == CommandResult { exit_code, stdout: expected.text(), stderr: expected.warnings() }
  result.stdout + result.stderr
}

test "with look-ups, the whole output is the model's" (
  seed: u32,
  option: Pages?,
  weekly_pages: FewPages,
  switch_cost: Charge,
) with scenarios {
  set_time_limit(120s)
  with_tool(() => {
    // The longest look-ups would take too many short weeks to print.
    _ = check_look_ups(
      small_shelf(seed),
      seed,
      option,
      weekly_pages + (option else 0) / 3,
      switch_cost,
    )
  })
}

test "the same is true of 200 shelves, which have every kind of look-up between them"
    with scenarios {
  set_time_limit(120s)
  with_tool(() => {
    var printed = ""
    for seed in 0..200 {
      books = if seed % 5 == 0 { wide_shelf(u32(seed)) } else { small_shelf(u32(seed)) }
      printed.add(check_look_ups(books, u32(seed), Pages.of(seed % 3 * 4), 1 + seed % 25, seed % 7))
    }

    phrases: List<Str> = [
      "0 sections and",
      "and 1 look-up in",
      "and 3 look-ups in",
      "Goals out of reach",
      "goes in a circle",
      "rests on ideas",
      "to look up, but named",
    ]
    for phrase in phrases { expect printed.contains(phrase) }
  })
}

const rings = "goals: rings\nbook: Algebra\n  section: 1 Rings\n    pages: 5\n    teaches: rings\n"

test "a bad read line is refused, and an unknown keyword's error lists them all" with scenarios {
  fields = "book: Fields\n  read: yes\n  section: 1 Fields\n    pages: 5\n    teaches: fields\n"
  with_tool(() => {
    expect run_command("-", input: rings + "    read: half\n")
      == refusal("line 6: expected read: yes or read: no")
    expect run_command("-", input: rings + "    read: yes\n    read: yes\n")
      == refusal("line 7: the section already has a read: line")
    expect run_command("-", input: rings + fields)
      == refusal("line 7: this line needs a section: line above it")
    expect run_command("-", input: rings + "lookup 5: sets\n") == refusal(
      "line 6: expected goals:, known:, look up N:, book:, notation:, section:, pages:, assumes:, teaches: or read:"
    )
  })
}

test "ticked sections are left off the list, and its first notation is still free" with scenarios {
  input = """
    goals: spectral theorem
    known: vector spaces
    book: Analysis
      section: 2 Normed spaces
        pages: 18
        assumes: vector spaces
        teaches: Banach spaces, bounded operators
        read: yes
      section: 7 Compact operators
        pages: 16
        assumes: bounded operators
        teaches: compact operators
        read: yes
    book: Operators
      section: 1 Adjoints
        pages: 9
        assumes: bounded operators
        teaches: adjoints
      section: 5 Diagonalization
        pages: 14
        assumes: compact operators, adjoints
        teaches: spectral theorem
    """
  stdout = """
    Goals to reach: spectral theorem
    Already read: 2 sections (34 pages)
    Reading: 2 sections in 1 week
    Cost: 23 (23 pages, and no change of notation)
    No list costs less.

    Week 1 (23 pages)
      1. Operators: 1 Adjoints (9 pages)
           adjoints: needed by step 2
      2. Operators: 5 Diagonalization (14 pages)
           spectral theorem: a goal

    """
  with_tool(() => {
    expect run_command("-", input: input) == CommandResult { stdout }
  })
}

test "a goal that she has learned is known, and her ticks are counted with nothing left to read"
    with scenarios {
  input = """
    goals: Lagrange's theorem
    known: groups
    book: Algebra
      section: 3 Cosets
        READ :  Yes
        pages: 1
        assumes: groups
        teaches: Lagrange's theorem, cosets
    """
  stdout = """
    Goals already known: Lagrange's theorem
    Already read: 1 section (1 page)

    """
  with_tool(() => {
    expect run_command("-", input: input) == CommandResult { stdout }
  })
}

test "every tick is counted, needed or not" with scenarios {
  input = """
    goals: Stokes' theorem, manifolds
    book: Forms
      section: 4 Differential forms
        pages: 30
        read: yes
        assumes: manifolds
        teaches: forms
      section: 5 Integration
        pages: 20
        assumes: forms
        teaches: integration
        read: no
      section: 6 Stokes
        pages: 8
        assumes: integration, manifolds
        teaches: Stokes' theorem
    book: Shortcut
      section: All at once
        pages: 29
        teaches: Stokes' theorem
    book: Geometry
      section: 1 Charts
        pages: 70
        teaches: manifolds
        read: yes
      section: 9 History
        pages: 1100
        teaches: anecdotes
        read: yes
    """
  stdout = """
    Goals to reach: Stokes' theorem
    Goals already known: manifolds
    Already read: 3 sections (1,200 pages)
    Reading: 2 sections in 2 weeks
    Cost: 28 (28 pages, and no change of notation)
    No list costs less.

    Week 1 (20 pages)
      1. Forms: 5 Integration (20 pages)
           integration: needed by step 2

    Week 2 (8 pages)
      2. Forms: 6 Stokes (8 pages)
           Stokes' theorem: a goal

    """
  with_tool(() => {
    expect run_command("- -w 25", input: input) == CommandResult { stdout }
  })
}

test "ticks come before the look-ups, and don't change the warnings" with scenarios {
  input = """
    goals: Tychonoff's theorem, index theorem
    known: nets, grups
    book: Topology
      section: 3 Compactness
        pages: 12
        assumes: nets
        teaches: compactness
        read: yes
      section: 5 Products
        pages: 10
        assumes: compactness, Zorn's lemma
        teaches: Tychonoff's theorem
    book: Index
      section: 1 The theorem
        pages: 5
        assumes: compactness, K-theory
        teaches: index theorem
      section: 2 K-theory
        pages: 5
        assumes: index theorem
        teaches: K-theory
    """
  stdout = """
    Goals to reach: Tychonoff's theorem
    Goals out of reach: index theorem
    Already read: 1 section (12 pages)
    To look up: Zorn's lemma
    Reading: 1 section and 1 look-up in 1 week
    Cost: 14 (14 pages, and no change of notation)
    No list costs less.

    Week 1 (14 pages)
      1. Look up: Zorn's lemma (4 pages)
           Zorn's lemma: needed by step 2
      2. Topology: 5 Products (10 pages)
           Tychonoff's theorem: a goal

    Out of reach
      index theorem (a goal): its explanation goes in a circle
        Index: 1 The theorem assumes K-theory
      K-theory: its explanation goes in a circle
        Index: 2 K-theory assumes index theorem

    """
  stderr = warning("known, but named nowhere else: grups (line 2)")
  with_tool(() => {
    expect run_command("- -l 4", input: input) == CommandResult { exit_code: 1, stdout, stderr }
  })
}

test "a ticked circle teaches nothing" with scenarios {
  input = catalog_text("goals: a", ["A 1 b>a read", "B 1 a>b read"])
  stdout = """
    Goals out of reach: a
    Already read: 2 sections (2 pages)

    Out of reach
      a (a goal): its explanation goes in a circle
        A: 0 assumes b
      b: its explanation goes in a circle
        B: 1 assumes a

    """
  with_tool(() => {
    stderr = waits("A: 0", "b") + waits("B: 1", "a")
    expect run_command("-", input: input) == CommandResult { exit_code: 1, stdout, stderr }
    expect run_command("-", input: input + "book: C\nsection: 2\npages: 9\nteaches: a, b").stdout
      .ends_with("""
        Week 1 (9 pages)
          1. C: 2 (9 pages)
               a: a goal, and needed by a ticked section
               b: needed by a ticked section

        """)
    expect run_command("-", input: input + "look up 5: a\nlook up 6: b").stdout
      .ends_with("  1. Look up: a (5 pages)\n       a: a goal, and needed by a ticked section\n")
  })
}

test "what a tick teaches partway through the list lets her read on, and no step is credited with it"
    with scenarios {
  input = catalog_text("goals: a, g", ["A 1 b>a read", "B 1 a>b read", "C 2 a>g"])
  by_book = """
    Week 1 (11 pages)
      1. C: 3 (9 pages)
           b: needed by a ticked section
      2. C: 2 (2 pages)
           g: a goal

    """
  by_look_up = """
    Goals to reach: a, g
    Already read: 2 sections (2 pages)
    To look up: b
    Reading: 1 section and 1 look-up in 1 week
    Cost: 7 (7 pages, and no change of notation)
    No list costs less.

    Week 1 (7 pages)
      1. Look up: b (5 pages)
           b: needed by a ticked section
      2. C: 2 (2 pages)
           g: a goal

    """
  with_tool(() => {
    way_in = "section: 3\npages: 9\nteaches: b\n" + each("", "look up 1: a", "look up 1: b")
    result = run_command("-", input: input + way_in)
    expect result.exit_code == 0 and result.stdout.ends_with(by_book)
    expect run_command("-", input: input + "look up 5: b")
      == CommandResult { stdout: by_look_up, stderr: waits("A: 0", "b") + waits("B: 1", "a") }
  })
}

const logarithm = """
  book: One
    section: Logarithm
      pages: 5
      assumes: exp
      teaches: log
      read: yes
  book: Two
    section: Exponential
      pages: 5
      assumes: log
      teaches: exp

  """

const both_ticked = logarithm + "read: yes\n"
const unreadable_series = "book: Three\nsection: Series\npages: 20\nassumes: limits\nteaches: exp\n"
const two_ways_in = "book: Three\nsection: Series\npages: 30\nteaches: exp\nsection: Integral\npages: 40\nteaches: log\n"

fn waits(tick: Str, ideas: Str) -> Text {
  warning("ticked, but in a circle: {tick} waits for {ideas}")
}

fn both_wait() -> Text {
  waits("One: Logarithm", "exp") + waits("Two: Exponential", "log")
}

test "a goal that only a circle explains is out of reach, however much of it she has ticked"
    with scenarios {
  stdout = """
    Goals out of reach: exp
    Already read: 1 section (5 pages)

    Out of reach
      exp (a goal): its explanation goes in a circle
        Two: Exponential assumes log
        Three: Series assumes limits
      log: its explanation goes in a circle
        One: Logarithm assumes exp
      limits: no section teaches it

    """
  with_tool(() => {
    expect run_command("-", input: "goals: exp\n" + logarithm + unreadable_series)
      == CommandResult { exit_code: 1, stdout, stderr: waits("One: Logarithm", "exp") }
    expect run_command("-", input: "goals: exp\n" + both_ticked + unreadable_series)
      == CommandResult {
        exit_code: 1,
        stdout: stdout.replace("1 section (5 pages)", "2 sections (10 pages)"),
        stderr: both_wait(),
      }
  })
}

test "one way into a ticked circle is enough" with scenarios {
  stdout = """
    Goals to reach: exp, log
    Already read: 2 sections (10 pages)
    Reading: 1 section in 1 week
    Cost: 30 (30 pages, and no change of notation)
    No list costs less.

    Week 1 (30 pages)
      1. Three: Series (30 pages)
           exp: a goal, and needed by a ticked section

    """
  with_tool(() => {
    expect run_command("-", input: "goals: exp, log\n" + both_ticked + two_ways_in)
      == CommandResult { stdout, stderr: both_wait() }
  })
}

test "the cheapest way into a ticked circle may be by another idea than the goal" with scenarios {
  stdout = """
    Goals to reach: log
    Already read: 2 sections (10 pages)
    Reading: 1 section in 1 week
    Cost: 30 (30 pages, and no change of notation)
    No list costs less.

    Week 1 (30 pages)
      1. Three: Series (30 pages)
           exp: needed by a ticked section

    """
  with_tool(() => {
    expect run_command("-", input: "goals: log\n" + both_ticked + two_ways_in)
      == CommandResult { stdout, stderr: both_wait() }
  })
}

test "what a tick teaches after a look-up isn't out of reach" with scenarios {
  stdout = """
    Goals to reach: exp
    Already read: 2 sections (10 pages)
    To look up: exp
    Reading: 0 sections and 1 look-up in 1 week
    Cost: 5 (5 pages, and no change of notation)
    No list costs less.

    Week 1 (5 pages)
      1. Look up: exp (5 pages)
           exp: a goal, and needed by a ticked section

    """
  with_tool(() => {
    expect run_command("-", input: "goals: exp\nlook up 5: exp\nlook up 7: log\n" + both_ticked)
      == CommandResult { stdout, stderr: both_wait() }
  })
}

test "a tick that's out of turn waits, where books order their topics differently" with scenarios {
  input = """
    goals: dominated convergence
    book: Measure First
      section: 1 Measures
        pages: 10
        teaches: measure
      section: 2 Integration
        pages: 10
        assumes: measure
        teaches: integral
        read: yes
      section: 3 Limits
        pages: 7
        assumes: measure, integral
        teaches: dominated convergence
    book: Integral First
      section: 1 The Daniell integral
        pages: 12
        teaches: integral
      section: 2 Measure from integrals
        pages: 9
        assumes: integral
        teaches: measure
        read: yes
    """
  stdout = """
    Goals to reach: dominated convergence
    Already read: 2 sections (19 pages)
    Reading: 2 sections in 1 week
    Cost: 17 (17 pages, and no change of notation)
    No list costs less.

    Week 1 (17 pages)
      1. Measure First: 1 Measures (10 pages)
           measure: needed by step 2, and needed by a ticked section
      2. Measure First: 3 Limits (7 pages)
           dominated convergence: a goal

    """
  stderr = waits("Measure First: 2 Integration", "measure")
    + waits("Integral First: 2 Measure from integrals", "integral")
  with_tool(() => {
    expect run_command("-", input: input) == CommandResult { stdout, stderr }
  })
}

test "a tick waits for all its circular assumptions and no others, and its look-up comes first"
    with scenarios {
  input = """
    goals: roots of unity
    look up 20: cosine
    book: Trigonometry
      section: Euler's formula
        pages: 5
        assumes: sine, series, cosine
        teaches: complex exp
        read: yes
      section: Waves
        pages: 5
        assumes: complex exp
        teaches: sine, cosine
        read: yes
    book: Geometry
      section: Triangles
        pages: 3
        teaches: sine
      section: Series
        pages: 9
        teaches: series
      section: Roots of unity
        pages: 6
        assumes: complex exp
        teaches: roots of unity
    """
  stdout = """
    Goals to reach: roots of unity
    Already read: 2 sections (10 pages)
    To look up: cosine
    Reading: 2 sections and 1 look-up in 1 week
    Cost: 29 (29 pages, and no change of notation)
    No list costs less.

    Week 1 (29 pages)
      1. Look up: cosine (20 pages)
           cosine: needed by a ticked section
      2. Geometry: Triangles (3 pages)
           sine: needed by a ticked section
      3. Geometry: Roots of unity (6 pages)
           roots of unity: a goal

    """
  stderr = waits("Trigonometry: Euler's formula", "sine, cosine")
    + waits("Trigonometry: Waves", "complex exp")
  with_tool(() => {
    expect run_command("-", input: input) == CommandResult { stdout, stderr }
  })
}

test "a way in that she doesn't take doesn't break a circle" with scenarios {
  input = "goals: exp\n" + logarithm + "book: Three\nsection: Series\npages: 20\nteaches: exp\n"
  stdout = """
    Goals to reach: exp
    Already read: 1 section (5 pages)
    Reading: 1 section in 1 week
    Cost: 20 (20 pages, and no change of notation)
    No list costs less.

    Week 1 (20 pages)
      1. Three: Series (20 pages)
           exp: a goal, and needed by a ticked section

    """
  with_tool(() => {
    expect run_command("-", input: input)
      == CommandResult { stdout, stderr: waits("One: Logarithm", "exp") }
  })
}

test "an option to look up that isn't used changes nothing about a ticked circle" with scenarios {
  input = "goals: sets\nknown: sets\n" + both_ticked + unreadable_series
  stdout = """
    Goals already known: sets
    Already read: 2 sections (10 pages)

    Out of reach
      exp: its explanation goes in a circle
        Two: Exponential assumes log
        Three: Series assumes limits
      log: its explanation goes in a circle
        One: Logarithm assumes exp
      limits: no section teaches it

    """
  with_tool(() => {
    expect run_command(each("-", "- -l 5"), input: input)
      == CommandResult { stdout, stderr: both_wait() }
  })
}

// Returns which kind of shelf it was.
fn check_ticks(take books: Catalog, seed: u32, option: Pages?) -> Str {
  var shortfall = Shortfall(with_own_books(books), seed)
  shelf = with_ticks(if seed % 2 == 0 { shortfall.books } else { shortfall.catalog() }, seed)
  command = if option is some(pages) { "- -w 100000 -l {pages}" } else { "- -w 100000" }
  input = file_for(shelf)
  result = run_command(command, input: input)

  // She's never sent to a ticked section, loses no goal by one, and keeps her other warnings.
  unticked = input.replace("read: yes", "read: no")
  before = run_command(command, input: unticked)
  expect printed_order(shelf, result.stdout).all(id => not shelf.sections[id].is_ticked)
  expect missed_goals(before.stdout).has_all(missed_goals(result.stdout))
  expect result.exit_code <= before.exit_code <= 1

  copied = counted(shelf)
  expect result.stderr == before.stderr + waiting_lines(copied)
  known = copied.known.map(idea => shelf.ideas[idea])
  by_hand = run_command(command, input: unticked + "known: {known.join(", ")}")
  var lines = by_hand.stdout.lines().map(line => "{line}\n")
  lines.insert(lines.count(line => line.starts_with("Goals ")), tick_line(shelf))
  expect line_of(result.stdout, "Goals already known")
    == line_of(by_hand.stdout, "Goals already known")
  expect line_of(result.stdout, "Already read") == line_of(lines.join(""), "Already read")

  // The two are the same, unless she can reach an idea that a tick waits for.
  shortfall.books = shelf
  shortfall.allowed = []
  if option is not none { shortfall.allow_untaught(1) }
  reachable = ideas_from(copied, counted(shortfall.catalog()).sections)
  if reachable.any(idea => is_waited_for(copied, idea)) { return "way in" }

  stderr = by_hand.stderr + waiting_lines(copied)
  expect result == CommandResult { ..by_hand, stdout: lines.join(""), stderr }
  if waiting_ticks(copied).is_empty() { "no circle" } else { "closed circle" }
}

// What follows the label, or nothing if no line has it.
fn line_of(printed: Str, label: Str) -> Text {
  printed.lines().filter_map(line => line.strip_prefix("{label}: ")).join("")
}

fn missed_goals(printed: Str) -> Set<Text> { goals_on(printed, "Goals out of reach") }

fn goals_on(printed: Str, label: Str) -> Set<Text> {
  var goals = Set<Text>()
  for name in line_of(printed, label).split(',') {
    if not name.is_empty() { goals.add(name.trim()) }
  }

  goals
}

test "ticking is like copying the ideas to a known: line, circles aside" (seed: u32, option: Pages?)
    with scenarios {
  set_time_limit(120s)
  with_tool(() => { _ = check_ticks(small_shelf(seed), seed, option) })
}

test "the same is true of 400 shelves, half of which are thick with circles" with scenarios {
  set_time_limit(120s)
  with_tool(() => {
    var kinds = Map<Text, Int>(), rng = random.new(1)
    for seed in 0..400 {
      var books = if seed % 10 < 2 { wide_shelf(u32(seed)) } else { small_shelf(u32(seed)) }
      ideas = List.filled_by(books.ideas.size, idea => Size(idea))
      for edit section in books.sections {
        if seed % 4 < 2 and rng.chance(0.8) {
          section.assumes = rng.sample(ideas, rng.between(1, 2))
        }
      }

      kinds.increment(check_ticks(books, u32(seed), Pages.of(seed % 3 * 4)))
    }

    expect kinds.size == 3 and kinds.all((_, count) => count >= 15)
  })
}

test "with ticks in circles, the whole output is the model's" (
  seed: u32,
  weekly_pages: FewPages,
  switch_cost: Charge,
) with scenarios {
  set_time_limit(120s)
  with_tool(() => {
    books = with_ticked_circles(small_shelf(seed), seed)
    _ = check_printout(books, weekly_pages, switch_cost)
    _ = check_look_ups(books, seed, Pages.of(seed % 2 * 4), weekly_pages, switch_cost)
  })
}

test "the same is true of 400 shelves, which have every kind of waiting tick between them"
    with scenarios {
  set_time_limit(120s)
  with_tool(() => {
    var printed = ""
    for seed in 0..400 {
      shelf = if seed % 5 == 0 { wide_shelf(u32(seed)) } else { small_shelf(u32(seed)) }
      books = with_ticked_circles(shelf, u32(seed))
      printed.add(check_printout(books, 1 + seed % 25, seed % 7))
      printed.add(check_look_ups(books, u32(seed), Pages.of(seed % 3 * 4), 1 + seed % 25, seed % 7))
    }

    for purpose in [":", "a goal, and", "step 2, and"] {
      expect printed.count("{purpose} needed by a ticked section") >= 5
    }
  })
}

// This and the next test take nothing from the model of ticks.
test "once she has ticked her list and knows its look-ups, she knows the goals that it promised"
    with scenarios {
  set_time_limit(120s)
  with_tool(() => {
    for seed in 0..u32(300) {
      books = with_own_books(with_ticked_circles(small_shelf(seed), seed))
      var shelf = if seed % 2 == 0 { books } else { Shortfall(books, seed).catalog() }
      first = run_command("-", input: file_for(shelf)).stdout
      for id in printed_order(shelf, first) {
        edit step = shelf.sections[id]
        step.is_ticked = step.notation is not none
      }

      last =
        run_command("-", input: file_for(shelf) + "known: {line_of(first, "To look up")}").stdout
      promised = goals_on(first, "Goals to reach").union(goals_on(first, "Goals already known"))
      expect goals_on(last, "Goals already known").has_all(promised)
    }
  })
}

test "one more tick never puts a goal out of reach, and never waits unless she's told"
    with scenarios {
  set_time_limit(120s)
  with_tool(() => {
    for seed in 0..u32(100) {
      var shelf = with_own_books(with_ticked_circles(small_shelf(seed), seed))
      shelf.goals = List.filled_by(shelf.ideas.size, idea => Size(idea))
      var missed = missed_goals(run_command("-", input: file_for(shelf)).stdout)
      for id in 0..shelf.sections.size {
        if shelf.sections[id].is_ticked { continue }
        shelf.sections[id].is_ticked = true
        result = run_command("-", input: file_for(shelf))
        expect missed.has_all(missed_goals(result.stdout))
        missed = missed_goals(result.stdout)

        known = goals_on(result.stdout, "Goals already known")
        tick = shelf.sections[id]
        expect result.stderr.contains("{tick.book}: {tick.title} waits for") == tick.teaches.any(
          idea => not known.has(shelf.ideas[idea]) and not tick.assumes.has(idea)
        )
      }
    }
  })
}
