// Compares all that the command prints with what the models say, on generated shelves.
import random
import server/scenarios { CommandResult, run_command }
import ../catalog { Catalog, Pages, Section }
import ../list_checks { check_list }
import ../main { with_tool }
import ../models/every_look_up { LookUpModel, allowing, with_option }
import ../models/every_order { cost_of, ideas_from }
import ../models/printout { Printout, file_for, ideas_in_file, printed_order }
import ../models/ticked { counted }
import ../models/wide { least_cost, unreachable_ideas }
import ../shelves { draw_gaps, small_shelf, wide_shelf, with_ticked_circles }

// Returns what was printed.
fn check_printout(shelf: Catalog, weekly_pages: Int, switch_cost: Int) -> Text {
  result = run_command("- -w {weekly_pages} -s {switch_cost}", input: file_for(shelf))
  order = printed_order(shelf, result.stdout)
  unreachable = unreachable_ideas(counted(shelf))
  expected = Printout {
    shelf,
    counted: counted(shelf),
    order,
    unreachable,
    weekly_pages,
    switch_cost,
  }

  exit_code: u8 = if shelf.goals.any(goal => unreachable.has(goal)) { 1 } else { 0 }
  expect result == CommandResult { exit_code, stdout: expected.text(), stderr: expected.warnings() }
  expect cost_of(shelf, order, switch_cost) == least_cost(counted(shelf), switch_cost)
  result.stdout
}

type FewPages = Int where 1 <= it <= 25
type Charge = Int where 0 <= it <= 20

test "the whole output is the model's" (seed: u32, weekly_pages: FewPages, switch_cost: Charge)
    with scenarios {
  with_tool(() => {
    _ = check_printout(small_shelf(seed), weekly_pages, switch_cost)
  })
}

test "the whole output is the model's on 200 shelves that have every kind of line" with scenarios {
  set_time_limit(120s)
  with_tool(() => {
    var printed = "", rng = random.new(1)
    for seed in 0..100 {
      printed.add(check_printout(small_shelf(u32(seed)), 1 + seed % 12, seed % 7))

      // With sections missing, there are long circles and ideas that nothing teaches.
      var shelf = wide_shelf(u32(seed))
      if seed % 2 == 0 {
        shelf.sections = rng.sample(shelf.sections, shelf.sections.size / 2)
      }

      printed.add(check_printout(shelf, 1 + seed % 25, seed % 11))
    }

    phrases: List<Str> = [
      "Goals already known",
      "Goals out of reach",
      "no change of",
      "1 change of",
      "3 changes of",
      "(first ",
      "(next ",
      "(last ",
      "a goal, and needed by steps",
      "(a goal): no section",
      "goes in a circle",
      "rests on ideas",
    ]
    for phrase in phrases { expect printed.contains(phrase) }
  })
}

test "the whole output is the model's for two-digit steps, and thousands of pages" with scenarios {
  var shelf = Catalog { ideas: [], notations: ["A", "B"], sections: [], known: [], goals: [11, 5] }
  for id in 0..12 {
    shelf.ideas.push("idea {id}")
    shelf.sections.push(Section {
      book: "Volume {id}",
      title: "{id}",
      notation: id / 4 % 2,
      pages: Pages(1 + 400 * id),
      assumes: List.filled_by(id, idea => Size(idea)),
      teaches: [id],
    })
  }

  with_tool(() => {
    expect check_printout(shelf, 1_500, 1_000)
      .contains("  12. Volume 11: 11 (next 1,500 of 4,401 pages)")
  })
}

// Returns what was printed. With the option, some of the look up lines are left out.
fn check_look_ups(
  take books: Catalog,
  seed: u32,
  option: Pages?,
  weekly_pages: Int,
  switch_cost: Int,
) -> Text {
  allowed = draw_gaps(edit books, seed)
  lines = if option is none { allowed[..] } else { allowed.last_items(Int(seed) % 4) }
  look_up_lines = lines.map(each => each.idea)
  written = allowing(books, lines)
  var command = "- -w {weekly_pages} -s {switch_cost}"
  if option is some(pages) { command.add(" -l {pages}") }

  result = run_command(command, input: file_for(written))
  shelf = with_option(written, option)
  order = printed_order(shelf, result.stdout)
  model = LookUpModel(shelf)
  check_list(model, ideas_in_file(written), order, model.least_cost(switch_cost), switch_cost)

  reached = ideas_from(model.books_after(order), model.books.sections)
  unreachable = ideas_in_file(written).filter(idea => not reached.has(idea))
  expected = Printout {
    shelf,
    counted: counted(shelf),
    look_up_lines,
    order,
    unreachable,
    weekly_pages,
    switch_cost,
  }

  exit_code: u8 = if shelf.goals.any(goal => unreachable.has(goal)) { 1 } else { 0 }
  expect result == CommandResult { exit_code, stdout: expected.text(), stderr: expected.warnings() }
  result.stdout + result.stderr
}

test "with look-ups, the whole output is the model's" (
  seed: u32,
  option: Pages?,
  weekly_pages: FewPages,
  switch_cost: Charge,
) with scenarios {
  set_time_limit(120s)
  with_tool(() => {
    // The longest look-ups would take too many short weeks to print.
    _ = check_look_ups(
      small_shelf(seed),
      seed,
      option,
      weekly_pages + (option else 0) / 3,
      switch_cost,
    )
  })
}

test "the whole output is the model's on 200 shelves that have every kind of look-up"
    with scenarios {
  set_time_limit(120s)
  with_tool(() => {
    var printed = ""
    for seed in 0..200 {
      books = if seed % 5 == 0 { wide_shelf(u32(seed)) } else { small_shelf(u32(seed)) }
      printed.add(check_look_ups(books, u32(seed), Pages.of(seed % 3 * 4), 1 + seed % 25, seed % 7))
    }

    phrases: List<Str> = [
      "0 sections and",
      "and 1 look-up in",
      "and 3 look-ups in",
      "Goals out of reach",
      "goes in a circle",
      "rests on ideas",
      "to look up, but named",
    ]
    for phrase in phrases { expect printed.contains(phrase) }
  })
}

test "with ticks in circles, the whole output is the model's" (
  seed: u32,
  weekly_pages: FewPages,
  switch_cost: Charge,
) with scenarios {
  set_time_limit(120s)
  with_tool(() => {
    books = with_ticked_circles(small_shelf(seed), seed)
    _ = check_printout(books, weekly_pages, switch_cost)
    _ = check_look_ups(books, seed, Pages.of(seed % 2 * 4), weekly_pages, switch_cost)
  })
}

test "the whole output is the model's on 400 shelves that have every kind of waiting tick"
    with scenarios {
  set_time_limit(120s)
  with_tool(() => {
    var printed = ""
    for seed in 0..400 {
      shelf = if seed % 5 == 0 { wide_shelf(u32(seed)) } else { small_shelf(u32(seed)) }
      books = with_ticked_circles(shelf, u32(seed))
      printed.add(check_printout(books, 1 + seed % 25, seed % 7))
      printed.add(check_look_ups(books, u32(seed), Pages.of(seed % 3 * 4), 1 + seed % 25, seed % 7))
    }

    for purpose in [":", "a goal, and", "step 2, and"] {
      expect printed.count("{purpose} needed by a ticked section") >= 5
    }
  })
}
