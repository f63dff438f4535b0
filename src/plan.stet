// Chooses and orders the sections to read.
import ./anneal { anneal, first_route }
import ./budget { Budget }
import ./catalog { Catalog, NotationId, SectionId, SwitchCost }
import ./route { is_route, passes_check }
import ./task { Task }

pub data Plan { order: List<SectionId>, switch_cost: SwitchCost, cost: Int }

// `work` is the budget for each section that could be of use.
pub fn make_plan(catalog: Catalog, switch_cost: SwitchCost, work: Int) -> Plan {
  claim is_route(catalog, result.order)

  task = Task(catalog, switch_cost)
  var budget = Budget(work * task.useful.size), best = first_route(task, edit budget)
  if not best.order.is_empty() { best = anneal(task, best, work * task.useful.size) }
  if not passes_check(catalog, best.order) { panic("the search only proposes routes") }
  Plan { order: best.order, switch_cost, cost: best.cost }
}

// The notation that she leaves at this step, if it's in another one than the step before.
pub fn Plan.change_at(self, catalog: Catalog, step: Size) -> NotationId? {
  if step == 0 { return none }
  before = catalog.sections[@order[step - 1]].notation
  if before == catalog.sections[@order[step]].notation { none } else { before }
}
