import ./samples { catalog_of }

fn planned(header: Str, rows: [Str], switch_cost: SwitchCost) -> (List<SectionId>, Int) {
  plan = make_plan(catalog_of(header, rows), switch_cost, 100_000)
  (plan.order, plan.cost)
}

test "background that two goals share is counted once" {
  rows: List<Str> = ["A 20 >base", "A 2 base>g", "A 2 base>h", "A 15 >g", "A 15 >h"]
  expect planned("goals: g, h", rows, 0) == ([0, 1, 2], 24)
  expect planned("goals: g", rows, 0) == ([3], 15)
}

test "a shorter treatment is taken only if it's worth the change of notation" {
  rows: List<Str> = ["A 10 >a", "A 5 a>g", "B 4 >a"]
  expect planned("goals: g", rows, 5) == ([2, 1], 14)
  expect planned("goals: g", rows, 7) == ([0, 1], 15)
}

test "a spare section isn't kept to save a change of notation" {
  // Starting with section 0 would cost 14.
  rows: List<Str> = ["A 1 >p", "A 1 p>z", "B 1 >p,q", "B 1 z,q>g"]
  expect planned("goals: g", rows, 10) == ([2, 1, 3], 23)
}
