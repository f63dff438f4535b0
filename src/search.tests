import ./catalog { Catalog, SwitchCost }
import ./list_checks { check_list }
import ./models/every_look_up { LookUpModel }
import ./models/every_order { cost_of, solve }
import ./models/ticked { counted }
import ./models/wide { least_cost, least_cost_of_joined }
import ./samples { catalog_from }
import ./shelves { all_ideas, joined, small_shelf, wide_shelf, with_look_ups, with_ticked_circles }

type Charge = Int where 0 <= it <= 20
type Work = Int where 0 <= it <= 3_000

fn search(task: Task, take start: Route, width: Size, work: Int) -> Outcome {
  var under_way = Search(task, start, width)
  under_way.advance(work)
  under_way.outcome()
}

// The search starts from the dearest route, so that it gets no help from annealing.
fn check_search(seed: u32, switch_cost: SwitchCost, width: Size, work: Int) -> Outcome {
  shelf = small_shelf(seed)
  catalog = catalog_from(shelf)
  answers = solve(counted(shelf))
  order = answers.routes.max_by(order => cost_of(shelf.sections, order, switch_cost))
    else panic("no route")
  start = Route { order, cost: cost_of(shelf.sections, order, switch_cost) }
  outcome = search(Task(catalog, switch_cost), start, width, work)
  expect answers.routes.has(outcome.best.order)
  expect outcome.best.cost == cost_of(shelf.sections, outcome.best.order, switch_cost)
  expect outcome.floor <= answers.least_cost(counted(shelf), switch_cost)
  outcome
}

test "finds the cheapest route" (seed: u32, switch_cost: Charge) {
  expect check_search(seed, switch_cost, 100, 1_000_000).is_settled()
}

test "a search that's cut short or narrowed never overstates its floor" (
  seed: u32,
  switch_cost: Charge,
  work: Work,
) {
  _ = check_search(seed, switch_cost, 100, work)
  _ = check_search(seed, switch_cost, 1, 1_000_000)
}

test "finds the cheapest route on each of 1,000 shelves" {
  for seed in 0..1_000 {
    expect check_search(u32(seed), seed % 12, 100, 1_000_000).is_settled()
  }
}

// The start is said to cost more than it does, so the search has to find the cheapest route itself,
// and a floor that's too high isn't cut down to the start's cost.
fn search_unaided(catalog: Catalog, switch_cost: SwitchCost, width: Size, work: Int) -> Outcome {
  search(Task(catalog, switch_cost), Route { order: [], cost: 1_000_000 }, width, work)
}

test "finds the cheapest route on each of 300 wide shelves, and never overstates its floor" {
  set_time_limit(120s)
  for seed in 0..300 {
    shelf = wide_shelf(u32(seed))
    catalog = catalog_from(shelf)
    switch_cost = SwitchCost(if seed % 10 == 0 { 1_000 } else { seed % 16 })
    least = least_cost(counted(shelf), switch_cost)
    outcome = search_unaided(catalog, switch_cost, 200, 100_000_000)
    expect outcome.is_settled() and outcome.floor == least
    expect cost_of(shelf.sections, outcome.best.order, switch_cost) == least
    expect search_unaided(catalog, switch_cost, 1, 100_000_000).floor <= least
    expect search_unaided(catalog, switch_cost, 200, 100 * seed).floor <= least
  }
}

test "finds the cheapest route through two wide shelves at once" {
  set_time_limit(120s)
  for seed in 0..10 {
    shelves = [wide_shelf(u32(1_000 + seed)), wide_shelf(u32(2_000 + seed))]
    outcome = search_unaided(catalog_from(joined(shelves)), seed, 200, 100_000_000)
    expect outcome.is_settled() and outcome.floor == least_cost_of_joined(shelves, seed)
  }
}

test "a search that's often stopped and taken up again never overstates its floor" (
  seed: u32,
  switch_cost: Charge,
  work: Work,
) {
  shelf = wide_shelf(seed)
  catalog = catalog_from(shelf)
  least = least_cost(counted(shelf), switch_cost)
  task = Task(catalog, switch_cost)
  var under_way = Search(task, Route { order: [], cost: 1_000_000 }, 200)
  for _ in 0..50 {
    under_way.advance(work)
    expect under_way.outcome().floor <= least <= under_way.best.cost
  }
}

test "chooses look-ups and sections together on 500 shelves, and never overstates its floor" {
  set_time_limit(120s)
  var with_a_choice = 0
  for seed in 0..500 {
    shelf = if seed % 3 == 0 { wide_shelf(u32(seed)) } else { small_shelf(u32(seed)) }
    written = with_look_ups(shelf, u32(seed))
    catalog = catalog_from(written)
    model = LookUpModel(written)
    switch_cost = SwitchCost(seed % 16)
    least = model.least_cost(switch_cost)
    outcome = search_unaided(catalog, switch_cost, 200, 100_000_000)
    expect outcome.is_settled() and outcome.floor == least
    check_list(model, all_ideas(written), outcome.best.order, least, switch_cost)
    expect search_unaided(catalog, switch_cost, 200, 20 * seed).floor <= least
    if model.last_resorts().size > 1 { with_a_choice += 1 }
  }

  expect with_a_choice >= 150
}

test "finds the cheapest route past waiting ticks on 1,000 shelves, and never overstates its floor" {
  set_time_limit(120s)
  var with_a_wait = 0
  for seed in 0..1_000 {
    shelf = if seed % 3 == 0 { wide_shelf(u32(seed)) } else { small_shelf(u32(seed)) }
    books = with_ticked_circles(shelf, u32(seed))
    written = if seed % 2 == 0 { books } else { with_look_ups(books, u32(seed)) }
    catalog = catalog_from(written)
    model = LookUpModel(written)
    switch_cost = SwitchCost(seed % 17)
    least = model.least_cost(switch_cost)
    outcome = search_unaided(catalog, switch_cost, 200, 100_000_000)
    expect outcome.is_settled() and outcome.floor == least
    check_list(model, all_ideas(written), outcome.best.order, least, switch_cost)
    expect search_unaided(catalog, switch_cost, 1, 100_000_000).floor <= least
    expect search_unaided(catalog, switch_cost, 200, 10 * seed).floor <= least
    if not Task(catalog, switch_cost).waiting_ticks.is_empty() { with_a_wait += 1 }
  }

  expect with_a_wait >= 250
}
