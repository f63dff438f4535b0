import ./samples { catalog_allowing }

test "a look-up's pages count, and it neither makes a change nor hides one" {
  catalog = catalog_allowing(10, "goals: x, y", ["A 1 >a", "A 1 >b", "B 1 >c"])
  expect tally(catalog, [3, 0, 4, 1]) == Tally { pages: 22, changes: 0 }
  expect tally(catalog, [0, 3, 4, 2]) == Tally { pages: 22, changes: 1 }
  expect tally(catalog, [3, 4]) == Tally { pages: 20, changes: 0 }
}
