import ./catalog { SwitchCost }
import ./model { cost_of, small_shelf, solve }

type Charge = Int where 0 <= it <= 20
type Work = Int where 0 <= it <= 3_000

// The search starts from the dearest route, so that it gets no help from annealing.
fn check_search(seed: u32, switch_cost: SwitchCost, width: Size, work: Int) -> Outcome {
  catalog = small_shelf(seed)
  answers = solve(catalog)
  order =
    answers.routes.max_by(order => cost_of(catalog, order, switch_cost)) else panic("no route")
  start = Route { order, cost: cost_of(catalog, order, switch_cost) }
  outcome = search(Task(catalog, switch_cost), start, width, work)
  expect answers.routes.has(outcome.best.order)
  expect outcome.best.cost == cost_of(catalog, outcome.best.order, switch_cost)
  expect outcome.floor <= answers.least_cost(catalog, switch_cost)
  outcome
}

test "finds the cheapest route" (seed: u32, switch_cost: Charge) {
  expect check_search(seed, switch_cost, 100, 1_000_000).is_settled()
}

test "a search that's cut short or narrowed never overstates its floor" (
  seed: u32,
  switch_cost: Charge,
  work: Work,
) {
  _ = check_search(seed, switch_cost, 100, work)
  _ = check_search(seed, switch_cost, 1, 1_000_000)
}

test "finds the cheapest route on each of 1,000 shelves" {
  for seed in 0..1_000 {
    expect check_search(u32(seed), seed % 12, 100, 1_000_000).is_settled()
  }
}
