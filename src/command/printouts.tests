// Compares all that the command prints with what the models say, on generated shelves.
import random
import server/scenarios { CommandResult, run_command }
import ../catalog { WrittenCatalog }
import ../list_checks { check_list }
import ../main { with_tool }
import ../models/every_look_up { LookUpModel, allowing, with_option }
import ../models/printout { Printout, file_for, ideas_in_file, printed_order }
import ../models/ticked { counted }
import ../models/wide { unreachable_ideas }
import ../sections { Pages, Section }
import ../shelves { draw_gaps, option_for, small_shelf, wide_shelf, with_ticked_circles }

// Runs the command on the shelf's file, and returns what was printed. Only the order of the steps
// is taken from that, and the models say what the rest has to be.
fn check_printout(
  written: WrittenCatalog,
  option: Pages?,
  weekly_pages: Int,
  switch_cost: Int,
) -> Text {
  var command = "- -w {weekly_pages} -s {switch_cost}"
  if option is some(pages) { command.add(" -l {pages}") }
  result = run_command(command, input: file_for(written))

  shelf = with_option(written, option)
  order = printed_order(shelf, result.stdout)
  model = LookUpModel(shelf)
  check_list(model, ideas_in_file(written), order, model.least_cost(switch_cost), switch_cost)

  unreachable = unreachable_ideas(model.books_after(order))
  expected = Printout {
    shelf,
    counted: counted(shelf),
    look_up_lines: written.sections[model.books.sections.size..].map(step => step.teaches[0]),
    order,
    unreachable,
    weekly_pages,
    switch_cost,
  }

  exit_code: u8 = if shelf.goals.any(goal => unreachable.has(goal)) { 1 } else { 0 }
  expect result == CommandResult { exit_code, stdout: expected.text(), stderr: expected.warnings() }
  result.stdout + result.stderr
}

type FewPages = Int where 1 <= it <= 25
type Charge = Int where 0 <= it <= 20

test "the whole output is the model's" (seed: u32, weekly_pages: FewPages, switch_cost: Charge)
    with scenarios {
  with_tool(() => {
    _ = check_printout(small_shelf(seed), none, weekly_pages, switch_cost)
  })
}

test "the whole output is the model's on 200 shelves that have every kind of line" with scenarios {
  set_time_limit(120s)
  with_tool(() => {
    var printed = "", rng = random.new(1)
    for seed in 0..100 {
      printed.add(check_printout(small_shelf(u32(seed)), none, 1 + seed % 12, seed % 7))

      // With sections missing, there are long circles and ideas that nothing teaches.
      var shelf = wide_shelf(u32(seed))
      if seed % 2 == 0 {
        shelf.sections = rng.sample(shelf.sections, shelf.sections.size / 2)
      }

      printed.add(check_printout(shelf, none, 1 + seed % 25, seed % 11))
    }

    phrases: List<Str> = [
      "Goals already known",
      "Goals out of reach",
      "no change of",
      "1 change of",
      "3 changes of",
      "(first ",
      "(next ",
      "(last ",
      "a goal, and needed by steps",
      "(a goal): no section",
      "goes in a circle",
      "rests on ideas",
    ]
    for phrase in phrases { expect printed.contains(phrase) }
  })
}

test "the whole output is the model's for two-digit steps, and thousands of pages" with scenarios {
  var shelf = WrittenCatalog {
    ideas: [],
    notations: ["A", "B"],
    sections: [],
    listed_as_known: [],
    goals: [11, 5],
  }

  for id in 0..12 {
    shelf.ideas.push("idea {id}")
    shelf.sections.push(Section {
      book: "Volume {id}",
      title: "{id}",
      notation: id / 4 % 2,
      pages: Pages(1 + 400 * id),
      assumes: List.filled_by(id, idea => Size(idea)),
      teaches: [id],
    })
  }

  with_tool(() => {
    expect check_printout(shelf, none, 1_500, 1_000)
      .contains("  12. Volume 11: 11 (next 1,500 of 4,401 pages)")
  })
}

// With the option, only up to three of the look up lines are kept, so that it has ideas to allow.
fn with_look_up_lines(take books: WrittenCatalog, seed: u32, option: Pages?) -> WrittenCatalog {
  allowed = draw_gaps(edit books, seed)
  allowing(books, if option is none { allowed[..] } else { allowed.last_items(Int(seed) % 4) })
}

test "with look-ups, the whole output is the model's" (
  seed: u32,
  option: Pages?,
  weekly_pages: FewPages,
  switch_cost: Charge,
) with scenarios {
  set_time_limit(120s)
  with_tool(() => {
    shelf = with_look_up_lines(small_shelf(seed), seed, option)

    // The longest look-ups would take too many short weeks to print.
    _ = check_printout(shelf, option, weekly_pages + (option else 0) / 3, switch_cost)
  })
}

test "the whole output is the model's on 200 shelves that have every kind of look-up"
    with scenarios {
  set_time_limit(120s)
  with_tool(() => {
    var printed = ""
    for seed in 0..200 {
      books = if seed % 5 == 0 { wide_shelf(u32(seed)) } else { small_shelf(u32(seed)) }
      option = option_for(u32(seed))
      with_lines = with_look_up_lines(books, u32(seed), option)
      printed.add(check_printout(with_lines, option, 1 + seed % 25, seed % 7))
    }

    phrases: List<Str> = [
      "0 sections and",
      "and 1 look-up in",
      "and 3 look-ups in",
      "Goals out of reach",
      "goes in a circle",
      "rests on ideas",
      "to look up, but named",
    ]
    for phrase in phrases { expect printed.contains(phrase) }
  })
}

test "with ticks in circles, the whole output is the model's" (
  seed: u32,
  weekly_pages: FewPages,
  switch_cost: Charge,
) with scenarios {
  set_time_limit(120s)
  with_tool(() => {
    books = with_ticked_circles(small_shelf(seed), seed)
    _ = check_printout(books, none, weekly_pages, switch_cost)
    option: Pages? = if seed % 2 == 0 { none } else { 4 }
    _ = check_printout(with_look_up_lines(books, seed, option), option, weekly_pages, switch_cost)
  })
}

test "the whole output is the model's on 400 shelves that have every kind of waiting tick"
    with scenarios {
  set_time_limit(120s)
  with_tool(() => {
    var printed = ""
    for seed in 0..400 {
      shelf = if seed % 5 == 0 { wide_shelf(u32(seed)) } else { small_shelf(u32(seed)) }
      books = with_ticked_circles(shelf, u32(seed))
      printed.add(check_printout(books, none, 1 + seed % 25, seed % 7))
      option = option_for(u32(seed))
      with_lines = with_look_up_lines(books, u32(seed), option)
      printed.add(check_printout(with_lines, option, 1 + seed % 25, seed % 7))
    }

    for purpose in [":", "a goal, and", "step 2, and"] {
      expect printed.count("{purpose} needed by a ticked section") >= 5
    }
  })
}
