// The warnings about spellings and stray ideas. circles.tests has those about ticks.
import server/scenarios { CommandResult, run_command, write_file }
import ../main { refusal, warning, with_tool }
import ../models/misspelled { Misspelled }

test "she's told when what she knows is taken for another idea" with scenarios {
  input = """
    goals: Plancherel theorem
    known: l^2
    book: Real Analysis
    section: 3 Lebesgue spaces
    pages: 16
    teaches: L^2
    section: 9 Fourier transforms
    pages: 18
    assumes: L^2
    teaches: Plancherel theorem
    """
  stdout = """
    Goals to reach: Plancherel theorem
    Reading: 1 section in 1 week
    Cost: 18 (18 pages, and no change of notation)
    No list costs less.

    Week 1 (18 pages)
      1. Real Analysis: 9 Fourier transforms (18 pages)
           Plancherel theorem: a goal

    """
  stderr = warning("taken as one idea: l^2 (line 2), L^2 (line 6)")
  with_tool(() => {
    expect run_command("-", input: input) == CommandResult { stdout, stderr }
  })
}

test "she's told when a goal is taken for another idea, even if one is out of reach"
    with scenarios {
  input = """
    goals: su(2), spin groups
    book: Lie Groups
      section: 1 Matrix groups
        pages: 16
        teaches: SU(2)
      section: 3 Lie algebras
        pages: 8
        assumes: SU(2)
        teaches: su(2)
    """
  stdout = """
    Goals to reach: su(2)
    Goals out of reach: spin groups
    Reading: 1 section in 1 week
    Cost: 16 (16 pages, and no change of notation)
    No list costs less.

    Week 1 (16 pages)
      1. Lie Groups: 1 Matrix groups (16 pages)
           su(2): a goal

    Out of reach
      spin groups (a goal): no section teaches it

    """
  stderr = warning("taken as one idea: su(2) (line 1), SU(2) (line 5)")
  with_tool(() => {
    write_file("lie.txt", input)
    expect run_command("lie.txt") == CommandResult { exit_code: 1, stdout, stderr }
  })
}

test "spacing gets no warning" with scenarios {
  input = """
    goals: fixed  points
    known: sets, logic
    book: Analysis
      section: 1 Distance
        pages: 20
        assumes: sets
        teaches: metric spaces, logic
      section: 2 Limits
        pages: 12
        assumes: metric   spaces
        teaches: completeness
      section: 3 Contractions
        pages: 8
        assumes: completeness
        teaches: fixed points
    book: Notes
      section: Cauchy sequences
        pages: 3
        assumes: metric spaces
        teaches: completeness
    """
  stdout = """
    Goals to reach: fixed points
    Reading: 3 sections in 1 week
    Cost: 40 (40 pages, and no change of notation)
    No list costs less.

    Week 1 (40 pages)
      1. Analysis: 1 Distance (20 pages)
           metric spaces: needed by step 2
      2. Analysis: 2 Limits (12 pages)
           completeness: needed by step 3
      3. Analysis: 3 Contractions (8 pages)
           fixed points: a goal

    """
  with_tool(() => {
    expect run_command("- -s 50", input: input) == CommandResult { stdout }
  })
}

test "the case of a notation's name gets no warning" with scenarios {
  input = """
    goals: fixed points
    book: Analysis
      section: 1 Distance
        pages: 20
        teaches: metric spaces
      section: 2 Contractions
        pages: 8
        assumes: metric spaces
        teaches: fixed points
    book: Primer
      section: Metrics
        pages: 6
        teaches: metric spaces
    book: Seminar
      notation: ANALYSIS
      section: Banach's theorem
        pages: 4
        assumes: metric spaces
        teaches: fixed points
    """
  stdout = """
    Goals to reach: fixed points
    Reading: 2 sections in 1 week
    Cost: 15 (10 pages, and 1 change of notation at 5)
    No list costs less.

    Week 1 (10 pages)
      1. Primer: Metrics (6 pages)
           metric spaces: needed by step 2
      -- Notation changes from Primer to Analysis
      2. Seminar: Banach's theorem (4 pages)
           fixed points: a goal

    """
  with_tool(() => {
    expect run_command("- -s 5", input: input) == CommandResult { stdout }
  })
}

test "she's told when what she knows is a stray" with scenarios {
  input = """
    goals: Baire theorem
    known: metric spaces # first year
    book: Topology
    section: 1 Distance
    pages: 16
    teaches: metric spaces
    section: 2 Completeness
    pages: 18
    assumes: metric spaces
    teaches: Baire theorem
    """
  stdout = """
    Goals to reach: Baire theorem
    Reading: 2 sections in 1 week
    Cost: 34 (34 pages, and no change of notation)
    No list costs less.

    Week 1 (34 pages)
      1. Topology: 1 Distance (16 pages)
           metric spaces: needed by step 2
      2. Topology: 2 Completeness (18 pages)
           Baire theorem: a goal

    """
  stderr = warning("known, but named nowhere else: metric spaces # first year (line 2)")
  with_tool(() => {
    expect run_command("-", input: input) == CommandResult { stdout, stderr }
  })
}

test "the known strays share one warning, once each, after those about spelling" with scenarios {
  input = "goals: rings\nknown: topolgy, Rings\nknown: grups, Topolgy\n"
  stderr = warning("taken as one idea: rings (line 1), Rings (line 2)")
    + warning("taken as one idea: topolgy (line 2), Topolgy (line 3)")
    + warning("known, but named nowhere else: topolgy (line 2), grups (line 3)")
  with_tool(() => {
    expect run_command("-", input: input)
      == CommandResult { stdout: "Goals already known: rings\n", stderr }
  })
}

test "she's told when an idea to look up is a stray" with scenarios {
  input = """
    goals: index
    look up 60: K-thoery
    book: Operators
      section: 6 Index theory
        pages: 20
        assumes: K-theory
        teaches: index
    """
  stdout = """
    Goals to reach: index
    To look up: K-theory
    Reading: 1 section and 1 look-up in 1 week
    Cost: 22 (22 pages, and no change of notation)
    No list costs less.

    Week 1 (22 pages)
      1. Look up: K-theory (2 pages)
           K-theory: needed by step 2
      2. Operators: 6 Index theory (20 pages)
           index: a goal

    Out of reach
      K-thoery: no section teaches it

    """
  stderr = warning("to look up, but named nowhere else: K-thoery (line 2)")
  with_tool(() => {
    expect run_command("- -l 2", input: input) == CommandResult { stdout, stderr }
  })
}

test "known and look up lines don't match each other, and the option adds no warning"
    with scenarios {
  input = "look up 3: b\nknown: a, B, g\ngoals: g\n"
  stderr = warning("taken as one idea: b (line 1), B (line 2)")
    + warning("known, but named nowhere else: b (line 1), a (line 2)")
    + warning("to look up, but named nowhere else: b (line 1)")
  with_tool(() => {
    expect run_command(each("-", "- -l 5"), input: input)
      == CommandResult { stdout: "Goals already known: g\n", stderr }
  })
}

test "a file that's refused gets only its error" with scenarios {
  input = "goals: rings\nknown: grups, Rings\nbook: Algebra\nsection: 1 Groups\nteaches: groups\n"
  with_tool(() => {
    expect run_command("-", input: input) == refusal("line 4: this section has no pages: line")
  })
}

test "the warnings are the model's, however the ideas are spelled" (seed: u32) with scenarios {
  file = Misspelled(seed)
  with_tool(() => {
    result = run_command("-", input: file.text())
    expect result.exit_code <= 1 and result.stderr == file.warnings()
  })
}

test "the warnings come in order: spellings, known strays, strays to look up, and then ticks"
    with scenarios {
  input = """
    goals: Fourier series
    known: Sets, grups
    look up 8: exp, K-thoery
    book: One
      section: Logarithm
        pages: 5
        assumes: exp
        teaches: log
        read: yes
    book: Two
      section: Exponential
        pages: 5
        assumes: log
        teaches: exp
      section: Integrals
        pages: 10
        assumes: sets
        teaches: integrals
      section: Waves
        pages: 7
        assumes: integrals, exp
        teaches: Fourier series
    """
  stdout = """
    Goals to reach: Fourier series
    Already read: 1 section (5 pages)
    To look up: exp
    Reading: 2 sections and 1 look-up in 1 week
    Cost: 25 (25 pages, and no change of notation)
    No list costs less.

    Week 1 (25 pages)
      1. Look up: exp (8 pages)
           exp: needed by step 3, and needed by a ticked section
      2. Two: Integrals (10 pages)
           integrals: needed by step 3
      3. Two: Waves (7 pages)
           Fourier series: a goal

    Out of reach
      K-thoery: no section teaches it

    """
  stderr = warning("taken as one idea: Sets (line 2), sets (line 17)")
    + warning("known, but named nowhere else: grups (line 2)")
    + warning("to look up, but named nowhere else: K-thoery (line 3)")
    + warning("ticked, but in a circle: One: Logarithm waits for exp")
  with_tool(() => {
    expect run_command("-", input: input) == CommandResult { stdout, stderr }
  })
}
