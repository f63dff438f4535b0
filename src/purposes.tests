import ./samples { catalog_of }

test "an idea is credited to the step that first teaches it, unless it was known" {
  // The ideas are numbered g, k, a, aside, b.
  catalog = catalog_of("goals: g\nknown: k", ["A 1 >a,aside,k", "A 1 a,k>a,b", "A 1 a,b>g"])
  expect find_purposes(catalog, [0, 1, 2]) == [
    [Purpose { idea: 2, is_goal: false, needed_by: [1, 2] }],
    [Purpose { idea: 4, is_goal: false, needed_by: [2] }],
    [Purpose { idea: 0, is_goal: true, needed_by: [] }],
  ]
}

test "a step shows neither what a tick teaches after it, nor what one has taught before" {
  // The ideas are numbered g, b, a, c.
  rows: List<Str> = ["A 1 b>a read", "A 1 a>b read", "B 1 >b", "B 1 >a,c", "B 1 a,c>g"]
  expect find_purposes(catalog_of("goals: g", rows), [2, 3, 4]) == [
    [Purpose { idea: 1, is_goal: false, needed_by: [], is_awaited: true }],
    [Purpose { idea: 3, is_goal: false, needed_by: [2] }],
    [Purpose { idea: 0, is_goal: true, needed_by: [] }],
  ]
}
