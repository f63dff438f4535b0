// How a list is laid out: its goals, its weeks and its changes of notation.
import server/scenarios { CommandResult, run_command }
import ../main { one_section, with_tool }
import ../samples { catalog_text }

test "a goal that's out of reach is named, the others are planned, and the exit code is 1"
    with scenarios {
  input =
    catalog_text("goals: z, c, a, k\nknown: k", ["A 3 a,b>c", "A 1 a,k>b", "A 2 >a", "A 9 >k"])
  expected = """
    Goals to reach: c, a
    Goals already known: k
    Goals out of reach: z
    Reading: 3 sections in 1 week
    Cost: 6 (6 pages, and no change of notation)
    No list costs less.

    Week 1 (6 pages)
      1. A: 2 (2 pages)
           a: a goal, and needed by steps 2, 3
      2. A: 1 (1 page)
           b: needed by step 3
      3. A: 0 (3 pages)
           c: a goal

    Out of reach
      z (a goal): no section teaches it

    """
  with_tool(() => {
    expect run_command("-", input: input) == CommandResult { exit_code: 1, stdout: expected }
  })
}

test "there's nothing to read if she knows her goals" with scenarios {
  with_tool(() => {
    expect run_command("-", input: one_section + "known: a")
      == CommandResult { stdout: "Goals already known: a\n" }
  })
}

test "a section that's longer than a week is spread over several" with scenarios {
  input = catalog_text("goals: b", ["A 4 >a", "A 17 a>b"])
  with_tool(() => {
    expect run_command("- --pages-per-week 10", input: input).stdout.ends_with("""
      Week 1 (10 pages)
        1. A: 0 (4 pages)
             a: needed by step 2
        2. A: 1 (first 6 of 17 pages)
             b: a goal

      Week 2 (10 pages)
        2. A: 1 (next 10 of 17 pages)

      Week 3 (1 page)
        2. A: 1 (last 1 of 17 pages)

      """)
    expect run_command("books.txt --pages-per-week 0").exit_code == 2
  })
}

test "each change of notation is marked, and books that share one need no change" with scenarios {
  input = catalog_text("goals: c", ["A 1 >a", "B 1 a>b", "C 1 b>c"])
    .replace("book: B\n", "book: B\nnotation: A\n")
  with_tool(() => {
    expect run_command("-", input: input).stdout.ends_with("""
      Week 1 (3 pages)
        1. A: 0 (1 page)
             a: needed by step 2
        2. B: 1 (1 page)
             b: needed by step 3
        -- Notation changes from A to C
        3. C: 2 (1 page)
             c: a goal

      """)
  })
}

test "a change back is charged too, and a book takes the notation of the one that it names"
    with scenarios {
  input = """
    goals: index theorem
    book: Bundles
      section: 1 Charts
        pages: 4
        teaches: manifolds
      section: 2 Vector bundles
        pages: 10
        assumes: manifolds
        teaches: vector bundles
    book: Operators
      section: 1 Calculus on manifolds
        pages: 12
        teaches: manifolds, elliptic operators
    book: Seminar
      notation: Lectures
      section: The theorem
        pages: 8
        assumes: vector bundles, elliptic operators
        teaches: index theorem
    book: Lectures
      notation: Operators
      section: History
        pages: 3
        teaches: anecdotes
    """
  stdout = """
    Goals to reach: index theorem
    Reading: 3 sections in 1 week
    Cost: 1,030 (30 pages, and 2 changes of notation at 500)
    No list costs less.

    Week 1 (30 pages)
      1. Operators: 1 Calculus on manifolds (12 pages)
           manifolds: needed by step 2
           elliptic operators: needed by step 3
      -- Notation changes from Operators to Bundles
      2. Bundles: 2 Vector bundles (10 pages)
           vector bundles: needed by step 3
      -- Notation changes from Bundles to Operators
      3. Seminar: The theorem (8 pages)
           index theorem: a goal

    """
  with_tool(() => {
    expect run_command("- -s 500", input: input) == CommandResult { stdout }
  })
}

test "step numbers line up, and a long section starts in whatever room is left" with scenarios {
  ideas: List<Str> = [
    "sets", "groups", "subgroups", "quotients", "rings", "ideals", "polynomials", "fields",
    "splitting fields", "Galois groups",
  ]
  var input = "goals: Galois groups\nbook: Algebra\n"
  for at, pages in [6, 6, 6, 6, 25, 3, 3, 3, 3, 3] {
    input.add("section: Chapter {at + 1}\npages: {pages}\nteaches: {ideas[at]}\n")
    if at > 0 { input.add("assumes: {ideas[at - 1]}\n") }
  }

  stdout = """
    Goals to reach: Galois groups
    Reading: 10 sections in 4 weeks
    Cost: 64 (64 pages, and no change of notation)
    No list costs less.

    Week 1 (18 pages)
       1. Algebra: Chapter 1 (6 pages)
            sets: needed by step 2
       2. Algebra: Chapter 2 (6 pages)
            groups: needed by step 3
       3. Algebra: Chapter 3 (6 pages)
            subgroups: needed by step 4

    Week 2 (20 pages)
       4. Algebra: Chapter 4 (6 pages)
            quotients: needed by step 5
       5. Algebra: Chapter 5 (first 14 of 25 pages)
            rings: needed by step 6

    Week 3 (20 pages)
       5. Algebra: Chapter 5 (last 11 of 25 pages)
       6. Algebra: Chapter 6 (3 pages)
            ideals: needed by step 7
       7. Algebra: Chapter 7 (3 pages)
            polynomials: needed by step 8
       8. Algebra: Chapter 8 (3 pages)
            fields: needed by step 9

    Week 4 (6 pages)
       9. Algebra: Chapter 9 (3 pages)
            splitting fields: needed by step 10
      10. Algebra: Chapter 10 (3 pages)
            Galois groups: a goal

    """
  with_tool(() => {
    expect run_command("- --pages-per-week 20", input: input) == CommandResult { stdout }
  })
}
