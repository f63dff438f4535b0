// How a list is laid out: its goals, its weeks and its changes of notation.
import server/scenarios { CommandResult, run_command }
import ../main { one_section, with_tool }
import ../samples { catalog_text }

test "a goal that's out of reach is named, the others are planned, and the exit code is 1"
    with scenarios {
  input =
    catalog_text("goals: z, c, a, k\nknown: k", ["A 3 a,b>c", "A 1 a,k>b", "A 2 >a", "A 9 >k"])
  expected = """
    Goals to reach: c, a
    Goals already known: k
    Goals out of reach: z
    Reading: 3 sections in 1 week
    Cost: 6 (6 pages, and no change of notation)
    No list costs less.

    Week 1 (6 pages)
      1. A: 2 (2 pages)
           a: a goal, and needed by steps 2, 3
      2. A: 1 (1 page)
           b: needed by step 3
      3. A: 0 (3 pages)
           c: a goal

    Out of reach
      z (a goal): no section teaches it

    """
  with_tool(() => {
    expect run_command("-", input: input) == CommandResult { exit_code: 1, stdout: expected }
  })
}

test "there's nothing to read if she knows her goals" with scenarios {
  with_tool(() => {
    expect run_command("-", input: one_section + "known: a")
      == CommandResult { stdout: "Goals already known: a\n" }
  })
}

test "a section that's longer than a week is spread over several" with scenarios {
  input = catalog_text("goals: b", ["A 4 >a", "A 17 a>b"])
  with_tool(() => {
    expect run_command("- --pages-per-week 10", input: input).stdout.ends_with("""
      Week 1 (10 pages)
        1. A: 0 (4 pages)
             a: needed by step 2
        2. A: 1 (first 6 of 17 pages)
             b: a goal

      Week 2 (10 pages)
        2. A: 1 (next 10 of 17 pages)

      Week 3 (1 page)
        2. A: 1 (last 1 of 17 pages)

      """)
    expect run_command("books.txt --pages-per-week 0").exit_code == 2
  })
}

test "each change of notation is marked, and books that share one need no change" with scenarios {
  input = catalog_text("goals: c", ["A 1 >a", "B 1 a>b", "C 1 b>c"])
    .replace("book: B\n", "book: B\nnotation: A\n")
  with_tool(() => {
    expect run_command("-", input: input).stdout.ends_with("""
      Week 1 (3 pages)
        1. A: 0 (1 page)
             a: needed by step 2
        2. B: 1 (1 page)
             b: needed by step 3
        -- Notation changes from A to C
        3. C: 2 (1 page)
             c: a goal

      """)
  })
}
