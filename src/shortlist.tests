import ./samples { catalog_of }

// Each step is shorter in another book, and A and B are only enough together.
const rows: List<Str> = [
  "A 5 >a", "A 5 a>b", "B 5 b>c", "B 5 c>g", "C 1 >a", "D 1 a>b", "E 1 b>c", "F 1 c>g",
]

fn found_with(work: Int) -> Route? {
  catalog = catalog_of("goals: g", rows)
  var budget = Budget(work)
  route_in_few_notations(Task(catalog, 50), edit budget)
}

expect found_with(1_000_000) == Route { order: [0, 1, 2, 3], cost: 70 }

test "it stops when the work runs out" {
  expect found_with(0) is none
  expect found_with(1) == Route { order: [0, 1, 6, 7], cost: 112 }
}
