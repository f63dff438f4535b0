// The rules that ticking has to keep, tried on generated shelves.
import random
import server/scenarios { CommandResult, run_command }
import ../catalog { WrittenCatalog }
import ../main { with_tool }
import ../models/every_look_up { allowing, with_option }
import ../models/every_order { ideas_from }
import ../models/printout { file_for, printed_order, tick_line, waiting_lines }
import ../models/ticked { counted, is_waited_for, waiting_ticks }
import ../sections { Pages }
import ../shelves {
  all_ideas, draw_gaps, option_for, small_shelf, wide_shelf, with_look_ups, with_ticked_circles,
  with_ticks,
}

// What follows the label, or nothing if no line has it.
fn line_of(printed: Str, label: Str) -> Text {
  printed.lines().filter_map(line => line.strip_prefix("{label}: ")).join("")
}

fn missed_goals(printed: Str) -> Set<Text> { goals_on(printed, "Goals out of reach") }

fn goals_on(printed: Str, label: Str) -> Set<Text> {
  var goals = Set<Text>()
  for name in line_of(printed, label).split(',') {
    if not name.is_empty() { goals.add(name.trim()) }
  }

  goals
}

// A shelf with ticks, and the value for --look-up that it's run with.
type Trial { shelf: WrittenCatalog, option: Pages? }

// The books get gaps and ticks. Half the seeds also give them look up lines.
fn Trial.new(take books: WrittenCatalog, seed: u32, option: Pages?) -> Trial {
  allowed = draw_gaps(edit books, seed)
  shelf = if seed % 2 == 0 { books } else { allowing(books, allowed) }
  Trial { shelf: with_ticks(shelf, seed), option }
}

// Returns 400 trials. A fifth are of wide shelves, and half are thick with circles.
fn fixed_trials() -> List<Trial> {
  var trials = List<Trial>(), rng = random.new(1)
  for seed in 0..u32(400) {
    var books = if seed % 10 < 2 { wide_shelf(seed) } else { small_shelf(seed) }
    ideas = all_ideas(books)
    for edit section in books.sections {
      if seed % 4 < 2 and rng.chance(0.8) { section.assumes = rng.sample(ideas, rng.between(1, 2)) }
    }

    trials.push(Trial(books, seed, option_for(seed)))
  }

  trials
}

fn Trial.run(self, input: Str) -> CommandResult {
  command = if @option is some(pages) { "- -w 100000 -l {pages}" } else { "- -w 100000" }
  run_command(command, input: input)
}

fn Trial.run_ticked(self) -> CommandResult { @run(file_for(@shelf)) }

fn Trial.unticked_file(self) -> Text { file_for(@shelf).replace("read: yes", "read: no") }

fn check_no_ticked_step(trial: Trial) {
  order = printed_order(trial.shelf, trial.run_ticked().stdout)
  expect order.all(id => not trial.shelf.sections[id].is_ticked)
}

test "she's never sent to a ticked section" (seed: u32, option: Pages?) with scenarios {
  set_time_limit(120s)
  with_tool(() => check_no_ticked_step(Trial(small_shelf(seed), seed, option)))
}

test "she's never sent to a ticked section, on 400 shelves" with scenarios {
  set_time_limit(120s)
  with_tool(() => {
    for trial in fixed_trials() { check_no_ticked_step(trial) }
  })
}

fn check_no_goal_lost(trial: Trial) {
  before = trial.run(trial.unticked_file())
  after = trial.run_ticked()
  expect missed_goals(before.stdout).has_all(missed_goals(after.stdout))
  expect after.exit_code <= before.exit_code <= 1
}

test "her ticks lose her no goal" (seed: u32, option: Pages?) with scenarios {
  set_time_limit(120s)
  with_tool(() => check_no_goal_lost(Trial(small_shelf(seed), seed, option)))
}

test "her ticks lose her no goal, on 400 shelves" with scenarios {
  set_time_limit(120s)
  with_tool(() => {
    for trial in fixed_trials() { check_no_goal_lost(trial) }
  })
}

fn check_warnings_kept(trial: Trial) {
  before = trial.run(trial.unticked_file())
  expect trial.run_ticked().stderr == before.stderr + waiting_lines(trial.shelf)
}

test "ticks only add their own warnings to the others" (seed: u32, option: Pages?) with scenarios {
  set_time_limit(120s)
  with_tool(() => check_warnings_kept(Trial(small_shelf(seed), seed, option)))
}

test "ticks only add their own warnings to the others, on 400 shelves" with scenarios {
  set_time_limit(120s)
  with_tool(() => {
    for trial in fixed_trials() { check_warnings_kept(trial) }
  })
}

// Whether she can reach an idea that a tick waits for.
fn Trial.has_way_in(self) -> Bool {
  shelf = counted(with_option(@shelf, @option))
  ideas_from(shelf, shelf.sections).any(idea => is_waited_for(shelf, idea))
}

// Compares her ticks with a known: line that has what they've taught her. With a way into a circle,
// the ticks may teach her more on the way, so only the start is the same.
fn check_like_known_line(trial: Trial) {
  known = counted(trial.shelf).known.map(idea => trial.shelf.ideas[idea])
  by_hand = trial.run(trial.unticked_file() + "known: {known.join(", ")}")
  var lines = by_hand.stdout.lines().map(line => "{line}\n")
  lines.insert(lines.count(line => line.starts_with("Goals ")), tick_line(trial.shelf))
  stdout = lines.join("")

  result = trial.run_ticked()
  for label in ["Goals already known", "Already read"] {
    expect line_of(result.stdout, label) == line_of(stdout, label)
  }

  if not trial.has_way_in() {
    expect result
      == CommandResult { ..by_hand, stdout, stderr: by_hand.stderr + waiting_lines(trial.shelf) }
  }
}

test "ticking is like copying the ideas to a known: line, circles aside" (seed: u32, option: Pages?)
    with scenarios {
  set_time_limit(120s)
  with_tool(() => check_like_known_line(Trial(small_shelf(seed), seed, option)))
}

test "ticking is like copying the ideas to a known: line, circles aside, on 400 shelves"
    with scenarios {
  set_time_limit(120s)
  with_tool(() => {
    for trial in fixed_trials() { check_like_known_line(trial) }
  })
}

test "the 400 shelves have ticked circles with a way in, ones without, and ticks that don't wait" {
  set_time_limit(120s)
  trials = fixed_trials()
  waiting = trials.filter(trial => not waiting_ticks(counted(trial.shelf)).is_empty())
  expect waiting.count(trial => trial.has_way_in()) >= 15
  expect waiting.count(trial => not trial.has_way_in()) >= 15
  expect trials.size - waiting.size >= 15
}

// This and the next test take nothing from the model of ticks.
test "once she has ticked her list and knows its look-ups, she knows the goals that it promised"
    with scenarios {
  set_time_limit(120s)
  with_tool(() => {
    for seed in 0..u32(300) {
      books = with_ticked_circles(small_shelf(seed), seed)
      var shelf = if seed % 2 == 0 { books } else { with_look_ups(books, seed) }
      first = run_command("-", input: file_for(shelf)).stdout
      for id in printed_order(shelf, first) {
        edit step = shelf.sections[id]
        step.is_ticked = step.notation is not none
      }

      last =
        run_command("-", input: file_for(shelf) + "known: {line_of(first, "To look up")}").stdout
      promised = goals_on(first, "Goals to reach").union(goals_on(first, "Goals already known"))
      expect goals_on(last, "Goals already known").has_all(promised)
    }
  })
}

test "one more tick never puts a goal out of reach, and never waits unless she's told"
    with scenarios {
  set_time_limit(120s)
  with_tool(() => {
    for seed in 0..u32(100) {
      var shelf = with_ticked_circles(small_shelf(seed), seed)
      shelf.goals = all_ideas(shelf)
      var missed = missed_goals(run_command("-", input: file_for(shelf)).stdout)
      for id in 0..shelf.sections.size {
        if shelf.sections[id].is_ticked { continue }
        shelf.sections[id].is_ticked = true
        result = run_command("-", input: file_for(shelf))
        expect missed.has_all(missed_goals(result.stdout))
        missed = missed_goals(result.stdout)

        known = goals_on(result.stdout, "Goals already known")
        tick = shelf.sections[id]
        expect result.stderr.contains("{tick.book}: {tick.title} waits for") == tick.teaches.any(
          idea => not known.has(shelf.ideas[idea]) and not tick.assumes.has(idea)
        )
      }
    }
  })
}
