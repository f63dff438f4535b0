goals: Fredholm alternative

book: Analysis
  section: 2 Normed spaces
    pages: 18
    teaches: Banach spaces

book: Operators
  section: 3 The alternative
    pages: 11
    assumes: Banach spaces, Ascoli's theorem
    teaches: Fredholm alternative
