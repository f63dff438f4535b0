import ./samples { catalog_of }

test "an idea is credited to the step that first teaches it, unless it was known" {
  // The ideas are numbered g, k, a, aside, b.
  catalog = catalog_of("goals: g\nknown: k", ["A 1 >a,aside,k", "A 1 a,k>a,b", "A 1 a,b>g"])
  expect find_purposes(catalog, [0, 1, 2]) == [
    [Purpose { idea: 2, is_goal: false, needed_by: [1, 2] }],
    [Purpose { idea: 4, is_goal: false, needed_by: [2] }],
    [Purpose { idea: 0, is_goal: true, needed_by: [] }],
  ]
}
