import ./samples { catalog_of }

test "an idea that nothing teaches is allowed, but not one in a circle" {
  books = catalog_of("goals: g, lone", ["A 1 x,a>g", "A 1 b>a", "A 1 a>b", "A 1 c>c"])
  expect allow_untaught(books, none) == books
  catalog = allow_untaught(books, 7)
  expect catalog.sections[4..].map(section => (section.title, section.pages))
    == [("lone", 7), ("x", 7)]
}
