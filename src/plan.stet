// Chooses and orders the sections to read.
import random
import ./after_look_ups { after_look_ups, look_up_pages }
import ./anneal { anneal, first_route }
import ./budget { Budget }
import ./catalog { Catalog, SwitchCost }
import ./cost { changes_in, pages_in, tally }
import ./one_notation { rivals, shortest_rival }
import ./route { is_route, passes_check }
import ./search { Outcome, Search }
import ./sections { NotationId, SectionId }
import ./shortlist { route_in_few_notations }
import ./strays { without_strays }
import ./task { Route, Task }

// No list that keeps the rules costs less than `floor`.
pub data Plan {
  order: List<SectionId>,
  pages: Int,
  changes: Int,
  switch_cost: SwitchCost,
  cost: Int,
  floor: Int,
}

// The list keeps the rules, and the figures are its own.
pub spec fn is_sound(catalog: Catalog, plan: Plan) -> Bool {
  is_route(catalog, plan.order)
    and plan.pages == pages_in(catalog, plan.order)
    and plan.changes == changes_in(catalog, plan.order)
    and plan.cost == plan.pages + plan.switch_cost * plan.changes
    and plan.floor <= plan.cost
}

// How many orders of the same sections the exact search follows at once.
const width = 200

// Each round takes about `work`, and goes on from the last, so more of them can't give a worse
// plan. With no port, it can't read the clock or draw a fresh seed, so it always gives the same
// plan.
pub fn make_plan(catalog: Catalog, switch_cost: SwitchCost, work: Int, rounds: Size = 1) -> Plan
    uses nothing {
  claim is_sound(catalog, result) and result.switch_cost == switch_cost
  claim every notation: NotationId {
    rivals(
      after_look_ups(catalog, result.order),
      notation,
      result.cost - look_up_pages(catalog, result.order),
    )
  }

  // Stray ideas would count toward the task's Scale, and so change where the search stops.
  excerpt = without_strays(catalog)
  var outcome = find_route(excerpt.catalog, switch_cost, work, rounds)
  for edit id in outcome.best.order { id = excerpt.sources[id] }

  plan = checked_plan(catalog, switch_cost, outcome)
    else panic("the search only proposes routes, at their true cost")
  if shortest_rival(after_look_ups(catalog, plan.order)) is some(shortest)
      and plan.cost - look_up_pages(catalog, plan.order) > shortest.pages {
    panic("the search keeps the cheapest route that it's offered")
  }

  plan
}

fn find_route(catalog: Catalog, switch_cost: SwitchCost, work: Int, rounds: Size) -> Outcome {
  task = Task(catalog, switch_cost)
  var first_budget = Budget(work), rng = random.new(1)
  var search = Search(task, first_route(task, edit first_budget), width)

  // A short search settles most small catalogs. A long one goes further from a better start.
  search.advance(work / 20)
  first_look_ups = look_up_set(task, search.best)
  var later_look_ups = List<List<SectionId>>()
  for _ in 0..rounds {
    if search.outcome().is_settled() { break }
    var budget = Budget(work)
    rough = anneal(task, search.best, work / 2, edit rng)
    search.offer(rough)
    search.offer(task.route_from(rough.order, width, edit budget))
    search.advance(work / 2)
    later_look_ups.push_unique(look_up_set(task, search.best))
  }

  // This comes last, since annealing often does worse from a route that has few changes.
  if not search.outcome().is_settled() {
    offer_few_changes(task, first_look_ups, later_look_ups, work / 10, edit search)
  }

  search.outcome()
}

// Offers a route in a few notations, and a rival for each set of look-ups that a best route has
// had. With only the last set's rival, another round could lose a cheap one.
fn offer_few_changes(
  task: Task,
  first_look_ups: [SectionId],
  take later_look_ups: List<List<SectionId>>,
  work: Int,
  edit search: Search,
) {
  // These share a budget. The first look-ups are the same at any effort, but the later ones aren't.
  // So their rivals have to wait, or more effort could leave less work for the few notations, and
  // give a dearer list.
  var budget = Budget(work)
  offer_rival(task, first_look_ups, edit search, edit budget)
  if route_in_few_notations(task, edit budget) is some(route) {
    later_look_ups.push_unique(look_up_set(task, route))
    search.offer(route)
  }

  for look_ups in later_look_ups {
    if look_ups != first_look_ups { offer_rival(task, look_ups, edit search, edit budget) }
  }
}

fn look_up_set(task: Task, route: Route) -> List<SectionId> {
  task.look_ups_in(route.order).sorted()
}

// Offers the shortest route that has these look-ups, and keeps to one notation.
fn offer_rival(task: Task, look_ups: [SectionId], edit search: Search, edit budget: Budget) {
  rival = shortest_rival(after_look_ups(task.catalog, look_ups)) else return
  search.offer(task.route_from(look_ups + rival.sections, width, edit budget))
}

// A wrong cost is refused and not corrected, since the search has judged other routes by it.
fn checked_plan(catalog: Catalog, switch_cost: SwitchCost, outcome: Outcome) -> Plan? {
  claim if result is some(plan) { is_sound(catalog, plan) and plan.switch_cost == switch_cost }

  order = outcome.best.order
  if not passes_check(catalog, order) { return none }
  counted = tally(catalog, order)
  cost = counted.pages + switch_cost * counted.changes
  if outcome.best.cost != cost or outcome.floor > cost { return none }
  Plan {
    order,
    pages: counted.pages,
    changes: counted.changes,
    switch_cost,
    cost,
    floor: outcome.floor,
  }
}
