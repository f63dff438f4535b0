// Which ideas are looked up, and where they go on the list.
import server/scenarios { CommandResult, run_command }
import ../main { example, refusal, with_tool }

test "an idea that nothing teaches is looked up just before it's needed" with scenarios {
  input = """
    goals: Fredholm alternative
    known: vector spaces
    book: Analysis
      section: 2 Normed spaces
        pages: 18
        assumes: vector spaces
        teaches: Banach spaces
    book: Operators
      section: 3 The alternative
        pages: 11
        assumes: Banach spaces, Ascoli's theorem
        teaches: Fredholm alternative
      section: 6 Index theory
        pages: 20
        assumes: Banach spaces, K-theory
        teaches: Fredholm alternative, index
    """
  stdout = """
    Goals to reach: Fredholm alternative
    To look up: Ascoli's theorem
    Reading: 2 sections and 1 look-up in 1 week
    Cost: 45 (35 pages, and 1 change of notation at 10)
    No list costs less.

    Week 1 (35 pages)
      1. Analysis: 2 Normed spaces (18 pages)
           Banach spaces: needed by step 3
      2. Look up: Ascoli's theorem (6 pages)
           Ascoli's theorem: needed by step 3
      -- Notation changes from Analysis to Operators
      3. Operators: 3 The alternative (11 pages)
           Fredholm alternative: a goal

    Out of reach
      K-theory: no section teaches it
      index: it rests on ideas that are out of reach
        Operators: 6 Index theory assumes K-theory

    """
  with_tool(() => {
    expect run_command("- -l 6", input: input) == CommandResult { stdout }
  })
}

test "a goal can be looked up, but the option doesn't break a circle" with scenarios {
  input = """
    goals: spectral theorem, Stone's theorem
    book: Short Course
      section: 9 Spectra
        pages: 3
        assumes: functional calculus
        teaches: spectral theorem
    book: Algebras
      section: 1.4 Functions of an operator
        pages: 6
        assumes: spectral theorem
        teaches: functional calculus
    """
  stdout = """
    Goals to reach: Stone's theorem
    Goals out of reach: spectral theorem
    To look up: Stone's theorem
    Reading: 0 sections and 1 look-up in 1 week
    Cost: 5 (5 pages, and no change of notation)
    No list costs less.

    Week 1 (5 pages)
      1. Look up: Stone's theorem (5 pages)
           Stone's theorem: a goal

    Out of reach
      spectral theorem (a goal): its explanation goes in a circle
        Short Course: 9 Spectra assumes functional calculus
      functional calculus: its explanation goes in a circle
        Algebras: 1.4 Functions of an operator assumes spectral theorem

    """
  with_tool(() => {
    expect run_command("- -l 5", input: input) == CommandResult { exit_code: 1, stdout }
  })
}

test "a look up line overrides the option, and look-ups at one place keep the file's order"
    with scenarios {
  input = """
    goals: Alaoglu's theorem
    look up 60: ultrafilters
    book: Topology
      section: 1 Open sets
        pages: 10
        teaches: compactness
      section: 4 A quick proof
        pages: 2
        assumes: compactness, ultrafilters
        teaches: Tychonoff's theorem
      section: 5 Products
        pages: 12
        assumes: compactness, Zorn's lemma, nets
        teaches: Tychonoff's theorem
      section: 9 Weak topologies
        pages: 8
        assumes: Tychonoff's theorem, nets
        teaches: Alaoglu's theorem
    """
  stdout = """
    Goals to reach: Alaoglu's theorem
    To look up: Zorn's lemma, nets
    Reading: 3 sections and 2 look-ups in 1 week
    Cost: 38 (38 pages, and no change of notation)
    No list costs less.

    Week 1 (38 pages)
      1. Topology: 1 Open sets (10 pages)
           compactness: needed by step 4
      2. Look up: Zorn's lemma (4 pages)
           Zorn's lemma: needed by step 4
      3. Look up: nets (4 pages)
           nets: needed by steps 4, 5
      4. Topology: 5 Products (12 pages)
           Tychonoff's theorem: needed by step 5
      5. Topology: 9 Weak topologies (8 pages)
           Alaoglu's theorem: a goal

    Out of reach
      ultrafilters: no section teaches it

    """
  with_tool(() => {
    expect run_command("- --look-up 4", input: input) == CommandResult { stdout }
  })
}

test "a look up line can break a circle, and a long look-up is split" with scenarios {
  input = """
    goals: spectral theorem, Stone's theorem
    book: Short Course
      section: 9 Spectra
        pages: 3
    look up 25: functional calculus
        assumes: functional calculus
        teaches: spectral theorem
    book: Algebras
      section: 1.4 Functions of an operator
        pages: 6
        assumes: spectral theorem
        teaches: functional calculus
    """
  stdout = """
    Goals to reach: spectral theorem
    Goals out of reach: Stone's theorem
    To look up: functional calculus
    Reading: 1 section and 1 look-up in 3 weeks
    Cost: 28 (28 pages, and no change of notation)
    No list costs less.

    Week 1 (10 pages)
      1. Look up: functional calculus (first 10 of 25 pages)
           functional calculus: needed by step 2

    Week 2 (10 pages)
      1. Look up: functional calculus (next 10 of 25 pages)

    Week 3 (8 pages)
      1. Look up: functional calculus (last 5 of 25 pages)
      2. Short Course: 9 Spectra (3 pages)
           spectral theorem: a goal

    Out of reach
      Stone's theorem (a goal): no section teaches it

    """
  with_tool(() => {
    expect run_command("- -w 10", input: input) == CommandResult { exit_code: 1, stdout }
  })
}

test "look-ups and sections are chosen together" with scenarios {
  input = """
    goals: Hodge theorem, Poincare lemma
    book: Manifolds
      section: 4 Forms
        pages: 14
        teaches: forms
      section: 6 Harmonic forms
        pages: 16
        assumes: forms, Sobolev spaces
        teaches: Hodge theorem
    book: Lectures
      section: Heat flow
        pages: 5
        assumes: forms, heat kernels
        teaches: Hodge theorem
    """
  stdout = """
    Goals to reach: Hodge theorem, Poincare lemma
    To look up: Sobolev spaces, Poincare lemma
    Reading: 2 sections and 2 look-ups in 1 week
    Cost: 36 (36 pages, and no change of notation)
    No list costs less.

    Week 1 (36 pages)
      1. Manifolds: 4 Forms (14 pages)
           forms: needed by step 3
      2. Look up: Sobolev spaces (3 pages)
           Sobolev spaces: needed by step 3
      3. Manifolds: 6 Harmonic forms (16 pages)
           Hodge theorem: a goal
      4. Look up: Poincare lemma (3 pages)
           Poincare lemma: a goal

    Out of reach
      heat kernels: no section teaches it

    """
  with_tool(() => {
    expect run_command("- -l 3 -s 20", input: input) == CommandResult { stdout }
  })
}

test "looking up is a last resort, however much reading it would save" with scenarios {
  input = """
    goals: Hahn-Banach theorem
    look up 1: norms
    book: Analysis
      section: 1 Norms in a page
        pages: 1
        assumes: gauges
        teaches: norms
      section: 2 Norms at length
        pages: 30
        teaches: norms
      section: 3 Extension
        pages: 9
        assumes: norms, Zorn's lemma
        teaches: Hahn-Banach theorem
    """
  stdout = """
    Goals to reach: Hahn-Banach theorem
    To look up: Zorn's lemma
    Reading: 2 sections and 1 look-up in 1 week
    Cost: 40 (40 pages, and no change of notation)
    No list costs less.

    Week 1 (40 pages)
      1. Analysis: 2 Norms at length (30 pages)
           norms: needed by step 3
      2. Look up: Zorn's lemma (1 page)
           Zorn's lemma: needed by step 3
      3. Analysis: 3 Extension (9 pages)
           Hahn-Banach theorem: a goal

    Out of reach
      gauges: no section teaches it

    """
  with_tool(() => {
    expect run_command("- -l 1", input: input) == CommandResult { stdout }
  })
}

test "a look-up is from 1 to 100,000 pages, and changes nothing if none is needed" with scenarios {
  with_tool(() => {
    expect run_command("- -l {each(1, 100_000)}", input: example)
      == run_command("-", input: example)
    for pages in ["0", "100001", "2.5", "x"] {
      refused = run_command("books.txt --look-up {pages}")
      expect refused.exit_code == 2
        and refused.stdout == ""
        and refused.stderr.contains("--look-up")
    }
  })
}

test "an idea can't be given two lengths" with scenarios {
  input = "goals: sheaves\nlook up 20: sheaves, nets\nlook up 20: nets\nlook up 8: Sheaves\n"
  with_tool(() => {
    expect run_command("-", input: input)
      == refusal("line 4: an earlier look up line gives one of these ideas a different length")
  })
}
