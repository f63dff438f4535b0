import ./samples { catalog_allowing, catalog_of }

test "the check accepts a route, and refuses each way of breaking the rules" {
  catalog = catalog_of("goals: g, nowhere", ["A 1 >a", "A 1 a>g", "A 1 >spare", "B 1 g>a"])
  expect passes_check(catalog, [0, 1])
  expect not passes_check(catalog, [1, 0])  // out of order
  expect not passes_check(catalog, [3, 1])  // circular
  expect not passes_check(catalog, [0]) and not passes_check(catalog, [])  // stops short
  expect not passes_check(catalog, [0, 2, 1])  // has a section that nothing needs
  expect not passes_check(catalog, [0, 0, 1])  // has one twice
}

test "a section is spare even if the others have to be reordered without it" {
  catalog = catalog_of("goals: g, h", ["A 1 >a", "A 1 a>g", "B 1 >a,h"])
  expect not passes_check(catalog, [0, 1, 2])
}

test "the check refuses a look-up that her books make needless, however long they are" {
  catalog = catalog_allowing(1, "goals: g", ["A 1 x>g", "B 900 >g"])
  expect passes_check(catalog, [1]) and not passes_check(catalog, [2, 0])
}

test "the check refuses a look-up that the others make needless" {
  // Steps 3 and 4 look up x and y.
  catalog = catalog_allowing(1, "goals: g, h", ["A 1 x>g", "A 1 y>h", "A 900 x>h"])
  expect passes_check(catalog, [3, 0, 2]) and not passes_check(catalog, [3, 0, 4, 1])
  expect not passes_check(catalog, [])  // stops short of what a look-up would reach
}

test "the check refuses a section that she has ticked" {
  // With what the tick has taught her taken away, only being ticked can rule its section out.
  catalog = Catalog { ..catalog_of("goals: g", ["A 1 >g read", "B 900 >g"]), known: [] }
  expect passes_check(catalog, [1]) and not passes_check(catalog, [0])
}

test "the check counts what a tick teaches partway through the list, and no sooner" {
  rows: List<Str> = ["A 1 b>a read", "A 1 a>b read", "B 1 a>g", "B 1 >b", "B 1 >a"]
  catalog = catalog_of("goals: g", rows)
  expect passes_check(catalog, [3, 2]) and passes_check(catalog, [4, 2])
  expect not passes_check(catalog, [2]) and not passes_check(catalog, [2, 3])  // circular
  expect not passes_check(catalog, [3, 0, 2])  // has the tick as a step
  expect not passes_check(catalog, [4, 3, 2])  // has two ways in
}

test "the check refuses a look-up that her books and ticks make needless" {
  catalog = catalog_of("goals: a\nlook up 1: a", ["A 1 b>a read", "A 1 a>b read", "B 900 >b"])
  expect passes_check(catalog, [2]) and not passes_check(catalog, [3])
}
