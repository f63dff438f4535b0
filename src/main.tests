// These tests run the real main on a simulated machine.
import random
import server/scenarios { CommandResult, run_command }
import ./catalog { Catalog, Section }
import ./model { cost_of, ideas_from, small_shelf }
import ./printout {
  Printout, file_for, ideas_in_file, printed_order, tick_line, waiting_lines, with_own_books,
}
import ./shortfall { Shortfall }
import ./ticked { counted, is_waited_for, waiting_ticks, with_ticked_circles, with_ticks }
import ./wide_model { least_cost, unreachable_ideas, wide_shelf }

pub const one_section = "goals: a\nbook: B\nsection: 1\npages: 5\nteaches: a\n"

pub fn with_tool(scene: fn()) {
  scenarios.run(main, autostart: false, files: [("books.txt", one_section)], scene)
}

pub fn refusal(message: Str) -> CommandResult {
  CommandResult { exit_code: 2, stderr: "reading-path: {message}\n" }
}

pub fn warning(message: Str) -> Text { "reading-path: warning: {message}\n" }

test "reads a file or standard input" with scenarios {
  with_tool(() => {
    expect run_command("books.txt").stdout.contains("1. B: 1 (5 pages)")
    expect run_command("-", input: one_section) == run_command("books.txt")
  })
}

test "bad input prints one line and exits with 2" with scenarios {
  with_tool(() => {
    expect run_command("x") == refusal("\"x\": no such file or folder")
    expect run_command("-", input: "goals: a\n\npages: 3")
      == refusal("line 3: this line needs a section: line above it")
    expect run_command("-", input: "")
      == refusal("there are no goals, so add a line such as \"goals: spectral theorem\"")
  })
}

test "the effort is from 1 to 100, and makes no difference to a list that's settled"
    with scenarios {
  with_tool(() => {
    expect run_command("books.txt --effort {each(1, 100)}") == run_command("books.txt")
    for effort in [0, 101] {
      refused = run_command("books.txt --effort {effort}")
      expect refused.exit_code == 2 and refused.stdout == "" and refused.stderr.contains("--effort")
    }
  })
}

pub const example: [u8] = embed "../examples/spectral.txt"
const example_output: [u8] = embed "../examples/spectral.out"

test "the README's example" with scenarios {
  with_tool(() => {
    result = run_command("-", input: example)
    expect result.exit_code == 0 and result.stdout.bytes == example_output
    expect run_command("- --switch-cost 0", input: example).stdout.contains("Cost: 79 (79 pages")
  })
}

// Returns what was printed.
fn check_printout(take catalog: Catalog, weekly_pages: Int, switch_cost: Int) -> Text {
  shelf = with_own_books(catalog)
  result = run_command("- -w {weekly_pages} -s {switch_cost}", input: file_for(shelf))
  order = printed_order(shelf, result.stdout)
  unreachable = unreachable_ideas(counted(shelf))
  expected = Printout {
    shelf,
    counted: counted(shelf),
    order,
    unreachable,
    weekly_pages,
    switch_cost,
  }

  exit_code: u8 = if shelf.goals.any(goal => unreachable.has(goal)) { 1 } else { 0 }
  expect result == CommandResult { exit_code, stdout: expected.text(), stderr: expected.warnings() }
  expect cost_of(shelf, order, switch_cost) == least_cost(counted(shelf), switch_cost)
  result.stdout
}

type FewPages = Int where 1 <= it <= 25
type Charge = Int where 0 <= it <= 20

test "the whole output is the model's" (seed: u32, weekly_pages: FewPages, switch_cost: Charge)
    with scenarios {
  with_tool(() => {
    _ = check_printout(small_shelf(seed), weekly_pages, switch_cost)
  })
}

test "the same is true of 200 shelves, which have every kind of line between them" with scenarios {
  set_time_limit(120s)
  with_tool(() => {
    var printed = "", rng = random.new(1)
    for seed in 0..100 {
      printed.add(check_printout(small_shelf(u32(seed)), 1 + seed % 12, seed % 7))

      // With sections missing, there are long circles and ideas that nothing teaches.
      var shelf = wide_shelf(u32(seed))
      if seed % 2 == 0 {
        shelf.sections = rng.sample(shelf.sections, shelf.sections.size / 2)
      }

      printed.add(check_printout(shelf, 1 + seed % 25, seed % 11))
    }

    phrases: List<Str> = [
      "Goals already known",
      "Goals out of reach",
      "no change of",
      "1 change of",
      "3 changes of",
      "(first ",
      "(next ",
      "(last ",
      "a goal, and needed by steps",
      "(a goal): no section",
      "goes in a circle",
      "rests on ideas",
    ]
    for phrase in phrases { expect printed.contains(phrase) }
  })
}

test "the same is true of a list with two-digit steps, and thousands of pages" with scenarios {
  var shelf = Catalog { ideas: [], notations: ["A", "B"], sections: [], known: [], goals: [11, 5] }
  for id in 0..12 {
    shelf.ideas.push("idea {id}")
    shelf.sections.push(Section {
      book: "",
      title: "{id}",
      notation: id / 4 % 2,
      pages: Pages(1 + 400 * id),
      assumes: List.filled_by(id, idea => Size(idea)),
      teaches: [id],
    })
  }

  with_tool(() => {
    expect check_printout(shelf, 1_500, 1_000)
      .contains("  12. Volume 11: 11 (next 1,500 of 4,401 pages)")
  })
}

// Returns what was printed. With the option, some of the look up lines are left out.
fn check_look_ups(
  take books: Catalog,
  seed: u32,
  option: Pages?,
  weekly_pages: Int,
  switch_cost: Int,
) -> Text {
  var shortfall = Shortfall(with_own_books(books), seed)
  if option is not none {
    shortfall.allowed = shortfall.allowed.last_items(Int(seed) % 4)
  }

  input = file_for(shortfall.catalog())
  look_up_lines = shortfall.allowed.map(each => each.idea)
  shortfall.file_order = ideas_in_file(shortfall.catalog())
  var command = "- -w {weekly_pages} -s {switch_cost}"
  if option is some(pages) {
    command.add(" -l {pages}")
    shortfall.allow_untaught(pages)
  }

  result = run_command(command, input: input)
  shelf = shortfall.catalog()
  order = printed_order(shelf, result.stdout)
  shortfall.books = counted(shortfall.books)
  _ = shortfall.check(order, shortfall.least_cost(switch_cost), switch_cost)

  reached = ideas_from(shortfall.knowing(shortfall.look_ups_in(order)), shortfall.books.sections)
  unreachable = shortfall.file_order.filter(idea => not reached.has(idea))
  expected = Printout {
    shelf,
    counted: counted(shelf),
    look_up_lines,
    order,
    unreachable,
    weekly_pages,
    switch_cost,
  }

  exit_code: u8 = if shelf.goals.any(goal => unreachable.has(goal)) { 1 } else { 0 }
  expect result == CommandResult { exit_code, stdout: expected.text(), stderr: expected.warnings() }
  result.stdout + result.stderr
}

test "with look-ups, the whole output is the model's" (
  seed: u32,
  option: Pages?,
  weekly_pages: FewPages,
  switch_cost: Charge,
) with scenarios {
  set_time_limit(120s)
  with_tool(() => {
    // The longest look-ups would take too many short weeks to print.
    _ = check_look_ups(
      small_shelf(seed),
      seed,
      option,
      weekly_pages + (option else 0) / 3,
      switch_cost,
    )
  })
}

test "the same is true of 200 shelves, which have every kind of look-up between them"
    with scenarios {
  set_time_limit(120s)
  with_tool(() => {
    var printed = ""
    for seed in 0..200 {
      books = if seed % 5 == 0 { wide_shelf(u32(seed)) } else { small_shelf(u32(seed)) }
      printed.add(check_look_ups(books, u32(seed), Pages.of(seed % 3 * 4), 1 + seed % 25, seed % 7))
    }

    phrases: List<Str> = [
      "0 sections and",
      "and 1 look-up in",
      "and 3 look-ups in",
      "Goals out of reach",
      "goes in a circle",
      "rests on ideas",
      "to look up, but named",
    ]
    for phrase in phrases { expect printed.contains(phrase) }
  })
}

const rings = "goals: rings\nbook: Algebra\n  section: 1 Rings\n    pages: 5\n    teaches: rings\n"

test "a bad read line is refused, and an unknown keyword's error lists them all" with scenarios {
  fields = "book: Fields\n  read: yes\n  section: 1 Fields\n    pages: 5\n    teaches: fields\n"
  with_tool(() => {
    expect run_command("-", input: rings + "    read: half\n")
      == refusal("line 6: expected read: yes or read: no")
    expect run_command("-", input: rings + "    read: yes\n    read: yes\n")
      == refusal("line 7: the section already has a read: line")
    expect run_command("-", input: rings + fields)
      == refusal("line 7: this line needs a section: line above it")
    expect run_command("-", input: rings + "lookup 5: sets\n") == refusal(
      "line 6: expected goals:, known:, look up N:, book:, notation:, section:, pages:, assumes:, teaches: or read:"
    )
  })
}

// Returns which kind of shelf it was.
fn check_ticks(take books: Catalog, seed: u32, option: Pages?) -> Str {
  var shortfall = Shortfall(with_own_books(books), seed)
  shelf = with_ticks(if seed % 2 == 0 { shortfall.books } else { shortfall.catalog() }, seed)
  command = if option is some(pages) { "- -w 100000 -l {pages}" } else { "- -w 100000" }
  input = file_for(shelf)
  result = run_command(command, input: input)

  // She's never sent to a ticked section, loses no goal by one, and keeps her other warnings.
  unticked = input.replace("read: yes", "read: no")
  before = run_command(command, input: unticked)
  expect printed_order(shelf, result.stdout).all(id => not shelf.sections[id].is_ticked)
  expect missed_goals(before.stdout).has_all(missed_goals(result.stdout))
  expect result.exit_code <= before.exit_code <= 1

  copied = counted(shelf)
  expect result.stderr == before.stderr + waiting_lines(copied)
  known = copied.known.map(idea => shelf.ideas[idea])
  by_hand = run_command(command, input: unticked + "known: {known.join(", ")}")
  var lines = by_hand.stdout.lines().map(line => "{line}\n")
  lines.insert(lines.count(line => line.starts_with("Goals ")), tick_line(shelf))
  expect line_of(result.stdout, "Goals already known")
    == line_of(by_hand.stdout, "Goals already known")
  expect line_of(result.stdout, "Already read") == line_of(lines.join(""), "Already read")

  // The two are the same, unless she can reach an idea that a tick waits for.
  shortfall.books = shelf
  shortfall.allowed = []
  if option is not none { shortfall.allow_untaught(1) }
  reachable = ideas_from(copied, counted(shortfall.catalog()).sections)
  if reachable.any(idea => is_waited_for(copied, idea)) { return "way in" }

  stderr = by_hand.stderr + waiting_lines(copied)
  expect result == CommandResult { ..by_hand, stdout: lines.join(""), stderr }
  if waiting_ticks(copied).is_empty() { "no circle" } else { "closed circle" }
}

// What follows the label, or nothing if no line has it.
fn line_of(printed: Str, label: Str) -> Text {
  printed.lines().filter_map(line => line.strip_prefix("{label}: ")).join("")
}

fn missed_goals(printed: Str) -> Set<Text> { goals_on(printed, "Goals out of reach") }

fn goals_on(printed: Str, label: Str) -> Set<Text> {
  var goals = Set<Text>()
  for name in line_of(printed, label).split(',') {
    if not name.is_empty() { goals.add(name.trim()) }
  }

  goals
}

test "ticking is like copying the ideas to a known: line, circles aside" (seed: u32, option: Pages?)
    with scenarios {
  set_time_limit(120s)
  with_tool(() => { _ = check_ticks(small_shelf(seed), seed, option) })
}

test "the same is true of 400 shelves, half of which are thick with circles" with scenarios {
  set_time_limit(120s)
  with_tool(() => {
    var kinds = Map<Text, Int>(), rng = random.new(1)
    for seed in 0..400 {
      var books = if seed % 10 < 2 { wide_shelf(u32(seed)) } else { small_shelf(u32(seed)) }
      ideas = List.filled_by(books.ideas.size, idea => Size(idea))
      for edit section in books.sections {
        if seed % 4 < 2 and rng.chance(0.8) {
          section.assumes = rng.sample(ideas, rng.between(1, 2))
        }
      }

      kinds.increment(check_ticks(books, u32(seed), Pages.of(seed % 3 * 4)))
    }

    expect kinds.size == 3 and kinds.all((_, count) => count >= 15)
  })
}

test "with ticks in circles, the whole output is the model's" (
  seed: u32,
  weekly_pages: FewPages,
  switch_cost: Charge,
) with scenarios {
  set_time_limit(120s)
  with_tool(() => {
    books = with_ticked_circles(small_shelf(seed), seed)
    _ = check_printout(books, weekly_pages, switch_cost)
    _ = check_look_ups(books, seed, Pages.of(seed % 2 * 4), weekly_pages, switch_cost)
  })
}

test "the same is true of 400 shelves, which have every kind of waiting tick between them"
    with scenarios {
  set_time_limit(120s)
  with_tool(() => {
    var printed = ""
    for seed in 0..400 {
      shelf = if seed % 5 == 0 { wide_shelf(u32(seed)) } else { small_shelf(u32(seed)) }
      books = with_ticked_circles(shelf, u32(seed))
      printed.add(check_printout(books, 1 + seed % 25, seed % 7))
      printed.add(check_look_ups(books, u32(seed), Pages.of(seed % 3 * 4), 1 + seed % 25, seed % 7))
    }

    for purpose in [":", "a goal, and", "step 2, and"] {
      expect printed.count("{purpose} needed by a ticked section") >= 5
    }
  })
}

// This and the next test take nothing from the model of ticks.
test "once she has ticked her list and knows its look-ups, she knows the goals that it promised"
    with scenarios {
  set_time_limit(120s)
  with_tool(() => {
    for seed in 0..u32(300) {
      books = with_own_books(with_ticked_circles(small_shelf(seed), seed))
      var shelf = if seed % 2 == 0 { books } else { Shortfall(books, seed).catalog() }
      first = run_command("-", input: file_for(shelf)).stdout
      for id in printed_order(shelf, first) {
        edit step = shelf.sections[id]
        step.is_ticked = step.notation is not none
      }

      last =
        run_command("-", input: file_for(shelf) + "known: {line_of(first, "To look up")}").stdout
      promised = goals_on(first, "Goals to reach").union(goals_on(first, "Goals already known"))
      expect goals_on(last, "Goals already known").has_all(promised)
    }
  })
}

test "one more tick never puts a goal out of reach, and never waits unless she's told"
    with scenarios {
  set_time_limit(120s)
  with_tool(() => {
    for seed in 0..u32(100) {
      var shelf = with_own_books(with_ticked_circles(small_shelf(seed), seed))
      shelf.goals = List.filled_by(shelf.ideas.size, idea => Size(idea))
      var missed = missed_goals(run_command("-", input: file_for(shelf)).stdout)
      for id in 0..shelf.sections.size {
        if shelf.sections[id].is_ticked { continue }
        shelf.sections[id].is_ticked = true
        result = run_command("-", input: file_for(shelf))
        expect missed.has_all(missed_goals(result.stdout))
        missed = missed_goals(result.stdout)

        known = goals_on(result.stdout, "Goals already known")
        tick = shelf.sections[id]
        expect result.stderr.contains("{tick.book}: {tick.title} waits for") == tick.teaches.any(
          idea => not known.has(shelf.ideas[idea]) and not tick.assumes.has(idea)
        )
      }
    }
  })
}
