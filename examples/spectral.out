Goals to reach: spectral theorem, Fredholm alternative
Reading: 6 sections in 3 weeks
Cost: 93 (83 pages, and 1 change of notation at 10)
No list costs less.

Week 1 (34 pages)
  1. Abbot, Linear Analysis: 2 Normed spaces (18 pages)
       bounded operators: needed by steps 2, 4
  2. Abbot, Linear Analysis: 7 Compact operators (16 pages)
       compact operators: needed by steps 5, 6

Week 2 (38 pages)
  -- Notation changes from Abbot, Linear Analysis to Brandt, Operators on Hilbert Space
  3. Brandt, Operators on Hilbert Space: I.1 Inner products (15 pages)
       Hilbert spaces: needed by step 4
       orthonormal bases: needed by step 5
  4. Brandt, Operators on Hilbert Space: II.2 Adjoints (9 pages)
       adjoints: needed by steps 5, 6
  5. Brandt, Operators on Hilbert Space: II.5 Diagonalization (14 pages)
       spectral theorem: a goal

Week 3 (11 pages)
  6. Brandt, Integral Equations: 3 The alternative (11 pages)
       Fredholm alternative: a goal

Out of reach
  K-theory: no section teaches it
