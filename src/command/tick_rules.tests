// The rules that ticking has to keep, tried on generated shelves.
import random
import server/scenarios { CommandResult, run_command }
import ../catalog { Catalog, Pages }
import ../main { with_tool }
import ../models/every_look_up { allowing, with_option }
import ../models/every_order { ideas_from }
import ../models/printout { file_for, printed_order, tick_line, waiting_lines }
import ../models/ticked { counted, is_waited_for, waiting_ticks }
import ../shelves {
  all_ideas, draw_gaps, small_shelf, wide_shelf, with_look_ups, with_ticked_circles, with_ticks,
}

// Returns which kind of shelf it was.
fn check_ticks(take books: Catalog, seed: u32, option: Pages?) -> Str {
  allowed = draw_gaps(edit books, seed)
  shelf = with_ticks(if seed % 2 == 0 { books } else { allowing(books, allowed) }, seed)
  command = if option is some(pages) { "- -w 100000 -l {pages}" } else { "- -w 100000" }
  input = file_for(shelf)
  result = run_command(command, input: input)

  // She's never sent to a ticked section, loses no goal by one, and keeps her other warnings.
  unticked = input.replace("read: yes", "read: no")
  before = run_command(command, input: unticked)
  expect printed_order(shelf, result.stdout).all(id => not shelf.sections[id].is_ticked)
  expect missed_goals(before.stdout).has_all(missed_goals(result.stdout))
  expect result.exit_code <= before.exit_code <= 1

  copied = counted(shelf)
  expect result.stderr == before.stderr + waiting_lines(copied)
  known = copied.known.map(idea => shelf.ideas[idea])
  by_hand = run_command(command, input: unticked + "known: {known.join(", ")}")
  var lines = by_hand.stdout.lines().map(line => "{line}\n")
  lines.insert(lines.count(line => line.starts_with("Goals ")), tick_line(shelf))
  expect line_of(result.stdout, "Goals already known")
    == line_of(by_hand.stdout, "Goals already known")
  expect line_of(result.stdout, "Already read") == line_of(lines.join(""), "Already read")

  // The two are the same, unless she can reach an idea that a tick waits for.
  reachable = ideas_from(copied, counted(with_option(shelf, option)).sections)
  if reachable.any(idea => is_waited_for(copied, idea)) { return "way in" }

  stderr = by_hand.stderr + waiting_lines(copied)
  expect result == CommandResult { ..by_hand, stdout: lines.join(""), stderr }
  if waiting_ticks(copied).is_empty() { "no circle" } else { "closed circle" }
}

// What follows the label, or nothing if no line has it.
fn line_of(printed: Str, label: Str) -> Text {
  printed.lines().filter_map(line => line.strip_prefix("{label}: ")).join("")
}

fn missed_goals(printed: Str) -> Set<Text> { goals_on(printed, "Goals out of reach") }

fn goals_on(printed: Str, label: Str) -> Set<Text> {
  var goals = Set<Text>()
  for name in line_of(printed, label).split(',') {
    if not name.is_empty() { goals.add(name.trim()) }
  }

  goals
}

test "ticking is like copying the ideas to a known: line, circles aside" (seed: u32, option: Pages?)
    with scenarios {
  set_time_limit(120s)
  with_tool(() => { _ = check_ticks(small_shelf(seed), seed, option) })
}

test "ticking is like copying the ideas to a known: line, circles aside, on 400 shelves"
    with scenarios {
  set_time_limit(120s)
  with_tool(() => {
    var kinds = Map<Text, Int>(), rng = random.new(1)
    for seed in 0..400 {
      var books = if seed % 10 < 2 { wide_shelf(u32(seed)) } else { small_shelf(u32(seed)) }
      ideas = all_ideas(books)
      for edit section in books.sections {
        if seed % 4 < 2 and rng.chance(0.8) {
          section.assumes = rng.sample(ideas, rng.between(1, 2))
        }
      }

      kinds.increment(check_ticks(books, u32(seed), Pages.of(seed % 3 * 4)))
    }

    expect kinds.size == 3 and kinds.all((_, count) => count >= 15)
  })
}

// This and the next test take nothing from the model of ticks.
test "once she has ticked her list and knows its look-ups, she knows the goals that it promised"
    with scenarios {
  set_time_limit(120s)
  with_tool(() => {
    for seed in 0..u32(300) {
      books = with_ticked_circles(small_shelf(seed), seed)
      var shelf = if seed % 2 == 0 { books } else { with_look_ups(books, seed) }
      first = run_command("-", input: file_for(shelf)).stdout
      for id in printed_order(shelf, first) {
        edit step = shelf.sections[id]
        step.is_ticked = step.notation is not none
      }

      last =
        run_command("-", input: file_for(shelf) + "known: {line_of(first, "To look up")}").stdout
      promised = goals_on(first, "Goals to reach").union(goals_on(first, "Goals already known"))
      expect goals_on(last, "Goals already known").has_all(promised)
    }
  })
}

test "one more tick never puts a goal out of reach, and never waits unless she's told"
    with scenarios {
  set_time_limit(120s)
  with_tool(() => {
    for seed in 0..u32(100) {
      var shelf = with_ticked_circles(small_shelf(seed), seed)
      shelf.goals = all_ideas(shelf)
      var missed = missed_goals(run_command("-", input: file_for(shelf)).stdout)
      for id in 0..shelf.sections.size {
        if shelf.sections[id].is_ticked { continue }
        shelf.sections[id].is_ticked = true
        result = run_command("-", input: file_for(shelf))
        expect missed.has_all(missed_goals(result.stdout))
        missed = missed_goals(result.stdout)

        known = goals_on(result.stdout, "Goals already known")
        tick = shelf.sections[id]
        expect result.stderr.contains("{tick.book}: {tick.title} waits for") == tick.teaches.any(
          idea => not known.has(shelf.ideas[idea]) and not tick.assumes.has(idea)
        )
      }
    }
  })
}
