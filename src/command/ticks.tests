// What a tick does to the list, where it's in no circle.
import server/scenarios { CommandResult, run_command }
import ../main { warning, with_tool }

test "ticked sections are left off the list, and its first notation is still free" with scenarios {
  input = """
    goals: spectral theorem
    known: vector spaces
    book: Analysis
      section: 2 Normed spaces
        pages: 18
        assumes: vector spaces
        teaches: Banach spaces, bounded operators
        read: yes
      section: 7 Compact operators
        pages: 16
        assumes: bounded operators
        teaches: compact operators
        read: yes
    book: Operators
      section: 1 Adjoints
        pages: 9
        assumes: bounded operators
        teaches: adjoints
      section: 5 Diagonalization
        pages: 14
        assumes: compact operators, adjoints
        teaches: spectral theorem
    """
  stdout = """
    Goals to reach: spectral theorem
    Already read: 2 sections (34 pages)
    Reading: 2 sections in 1 week
    Cost: 23 (23 pages, and no change of notation)
    No list costs less.

    Week 1 (23 pages)
      1. Operators: 1 Adjoints (9 pages)
           adjoints: needed by step 2
      2. Operators: 5 Diagonalization (14 pages)
           spectral theorem: a goal

    """
  with_tool(() => {
    expect run_command("-", input: input) == CommandResult { stdout }
  })
}

test "a goal that she has learned is known, and her ticks are counted with nothing left to read"
    with scenarios {
  input = """
    goals: Lagrange's theorem
    known: groups
    book: Algebra
      section: 3 Cosets
        READ :  Yes
        pages: 1
        assumes: groups
        teaches: Lagrange's theorem, cosets
    """
  stdout = """
    Goals already known: Lagrange's theorem
    Already read: 1 section (1 page)

    """
  with_tool(() => {
    expect run_command("-", input: input) == CommandResult { stdout }
  })
}

test "every tick is counted, needed or not" with scenarios {
  input = """
    goals: Stokes' theorem, manifolds
    book: Forms
      section: 4 Differential forms
        pages: 30
        read: yes
        assumes: manifolds
        teaches: forms
      section: 5 Integration
        pages: 20
        assumes: forms
        teaches: integration
        read: no
      section: 6 Stokes
        pages: 8
        assumes: integration, manifolds
        teaches: Stokes' theorem
    book: Shortcut
      section: All at once
        pages: 29
        teaches: Stokes' theorem
    book: Geometry
      section: 1 Charts
        pages: 70
        teaches: manifolds
        read: yes
      section: 9 History
        pages: 1100
        teaches: anecdotes
        read: yes
    """
  stdout = """
    Goals to reach: Stokes' theorem
    Goals already known: manifolds
    Already read: 3 sections (1,200 pages)
    Reading: 2 sections in 2 weeks
    Cost: 28 (28 pages, and no change of notation)
    No list costs less.

    Week 1 (20 pages)
      1. Forms: 5 Integration (20 pages)
           integration: needed by step 2

    Week 2 (8 pages)
      2. Forms: 6 Stokes (8 pages)
           Stokes' theorem: a goal

    """
  with_tool(() => {
    expect run_command("- -w 25", input: input) == CommandResult { stdout }
  })
}

test "the count of ticks comes before the look-ups, and a tick in no circle adds no warning"
    with scenarios {
  input = """
    goals: Tychonoff's theorem, index theorem
    known: nets, grups
    book: Topology
      section: 3 Compactness
        pages: 12
        assumes: nets
        teaches: compactness
        read: yes
      section: 5 Products
        pages: 10
        assumes: compactness, Zorn's lemma
        teaches: Tychonoff's theorem
    book: Index
      section: 1 The theorem
        pages: 5
        assumes: compactness, K-theory
        teaches: index theorem
      section: 2 K-theory
        pages: 5
        assumes: index theorem
        teaches: K-theory
    """
  stdout = """
    Goals to reach: Tychonoff's theorem
    Goals out of reach: index theorem
    Already read: 1 section (12 pages)
    To look up: Zorn's lemma
    Reading: 1 section and 1 look-up in 1 week
    Cost: 14 (14 pages, and no change of notation)
    No list costs less.

    Week 1 (14 pages)
      1. Look up: Zorn's lemma (4 pages)
           Zorn's lemma: needed by step 2
      2. Topology: 5 Products (10 pages)
           Tychonoff's theorem: a goal

    Out of reach
      index theorem (a goal): its explanation goes in a circle
        Index: 1 The theorem assumes K-theory
      K-theory: its explanation goes in a circle
        Index: 2 K-theory assumes index theorem

    """
  stderr = warning("known, but named nowhere else: grups (line 2)")
  with_tool(() => {
    expect run_command("- -l 4", input: input) == CommandResult { exit_code: 1, stdout, stderr }
  })
}

test "a tick never teaches an idea that it assumes, and doesn't wait for it either" with scenarios {
  input = """
    goals: completeness, Baire theorem
    book: Analysis
      section: 2 Complete spaces
        pages: 12
        assumes: metric spaces
        teaches: metric spaces, completeness
        read: yes
      section: 3 Category
        pages: 9
        assumes: metric spaces, completeness
        teaches: Baire theorem
    book: Primer
      section: 1 Distance
        pages: 6
        teaches: metric spaces
    """
  stdout = """
    Goals to reach: Baire theorem
    Goals already known: completeness
    Already read: 1 section (12 pages)
    Reading: 2 sections in 1 week
    Cost: 25 (15 pages, and 1 change of notation at 10)
    No list costs less.

    Week 1 (15 pages)
      1. Primer: 1 Distance (6 pages)
           metric spaces: needed by step 2
      -- Notation changes from Primer to Analysis
      2. Analysis: 3 Category (9 pages)
           Baire theorem: a goal

    """
  with_tool(() => {
    expect run_command("-", input: input) == CommandResult { stdout }
  })
}
