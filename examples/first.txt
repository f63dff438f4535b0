goals: spectral theorem
known: vector spaces

book: Analysis
  section: 2 Normed spaces
    pages: 18
    assumes: vector spaces
    teaches: bounded operators
  section: 7 Compact operators
    pages: 16
    assumes: bounded operators
    teaches: compact operators
  section: 8 Spectra
    pages: 45
    assumes: compact operators
    teaches: spectral theorem

book: Operators
  section: 1 Adjoints
    pages: 9
    assumes: bounded operators
    teaches: adjoints
  section: 5 Diagonalization
    pages: 14
    assumes: compact operators, adjoints
    teaches: spectral theorem
