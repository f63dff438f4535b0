// Chooses and orders the sections to read.
import ./anneal { anneal, first_route }
import ./budget { Budget }
import ./catalog { Catalog, NotationId, SectionId, SwitchCost }
import ./route { is_route, passes_check }
import ./search { search }
import ./task { Task }

// No list that keeps the rules costs less than `floor`.
pub data Plan { order: List<SectionId>, switch_cost: SwitchCost, cost: Int, floor: Int }

// How many orders of the same sections the exact search follows at once.
const width = 200

pub fn make_plan(catalog: Catalog, switch_cost: SwitchCost, work: Int) -> Plan {
  claim is_route(catalog, result.order)

  task = Task(catalog, switch_cost)
  var budget = Budget(work)

  // A short search settles most small catalogs. A long one goes further from a better start.
  var outcome = search(task, first_route(task, edit budget), width, work / 20)
  if not outcome.is_settled() {
    rough = anneal(task, outcome.best, work / 2)
    reordered = task.route_from(rough.order, width, edit budget)
    outcome =
      search(task, if reordered.cost < rough.cost { reordered } else { rough }, width, work / 2)
  }

  order = outcome.best.order
  if not passes_check(catalog, order) { panic("the search only proposes routes") }
  Plan { order, switch_cost, cost: outcome.best.cost, floor: outcome.floor }
}

// The notation that she leaves at this step, if it's in another one than the step before.
pub fn Plan.change_at(self, catalog: Catalog, step: Size) -> NotationId? {
  if step == 0 { return none }
  before = catalog.sections[@order[step - 1]].notation
  if before == catalog.sections[@order[step]].notation { none } else { before }
}
