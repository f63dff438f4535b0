import ./samples { catalog_of }

test "background that two assumptions share is priced once" {
  catalog =
    catalog_of("goals: g", ["A 20 >base", "A 1 base>a", "A 1 base>b", "A 1 a,b>g", "A 30 >g"])
  var budget = Budget(1_000)
  expect first_route(Task(catalog, 0), edit budget) == Route { order: [0, 1, 2, 3], cost: 23 }
}

test "annealing finds a saving that takes several swaps at once" {
  catalog =
    catalog_of("goals: g, h", ["A 20 >base", "A 2 base>g", "A 2 base>h", "A 15 >g", "A 15 >h"])
  task = Task(catalog, 0)
  var budget = Budget(1_000)
  start = first_route(task, edit budget)
  var rng = random.new(1)
  expect start.cost == 30 and anneal(task, start, 100_000, edit rng).cost == 24
}
