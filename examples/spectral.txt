# The books are made up. The paper needs two theorems about compact operators.
goals: spectral theorem, Fredholm alternative
known: vector spaces, metric spaces

book: Abbot, Linear Analysis
  section: 2 Normed spaces
    pages: 18
    assumes: vector spaces, metric spaces
    teaches: Banach spaces, bounded operators
  section: 4 Hilbert spaces
    pages: 22
    assumes: Banach spaces
    teaches: Hilbert spaces, orthonormal bases
  section: 7 Compact operators
    pages: 16
    assumes: bounded operators
    teaches: compact operators
  section: 8 Riesz theory
    pages: 30
    assumes: compact operators, Banach spaces
    teaches: Fredholm alternative

book: Brandt, Operators on Hilbert Space
  section: I.1 Inner products
    pages: 15
    assumes: vector spaces, metric spaces
    teaches: Hilbert spaces, orthonormal bases
  section: II.2 Adjoints
    pages: 9
    assumes: Hilbert spaces, bounded operators
    teaches: adjoints
  section: II.5 Diagonalization
    pages: 14
    assumes: compact operators, adjoints, orthonormal bases
    teaches: spectral theorem

book: Brandt, Integral Equations
  notation: Brandt, Operators on Hilbert Space
  section: 3 The alternative
    pages: 11
    assumes: compact operators, adjoints
    teaches: Fredholm alternative

book: Costa, A Short Course
  section: 5 Compactness
    pages: 12
    assumes: bounded operators
    teaches: compact operators
  section: 9 The spectral theorem in a page
    pages: 1
    assumes: functional calculus
    teaches: spectral theorem

book: Dufour, Operator Algebras
  section: 1.4 Functions of an operator
    pages: 6
    assumes: spectral theorem
    teaches: functional calculus
  section: 6.1 Index theory
    pages: 8
    assumes: K-theory
    teaches: Fredholm alternative
