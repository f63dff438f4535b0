// Chooses and orders the sections to read.
import bitset { BitSet }
import ./arrange { arrange }
import ./budget { Budget }
import ./catalog { Catalog, NotationId, SectionId }
import ./route { is_route, open_goals, passes_check, trim }

pub data Plan { order: List<SectionId> }

pub fn make_plan(catalog: Catalog) -> Plan {
  claim is_route(catalog, result.order)

  everything = List.filled_by(catalog.sections.size, id => Size(id))
  sections = trim(catalog, open_goals(catalog), everything)
  var budget = Budget(100_000_000)
  order = arrange(catalog, sections, BitSet.of(catalog.known), 200, edit budget).order
  if not passes_check(catalog, order) { panic("the search only proposes routes") }
  Plan { order }
}

// The notation that she leaves at this step, if it's in another one than the step before.
pub fn Plan.change_at(self, catalog: Catalog, step: Size) -> NotationId? {
  if step == 0 { return none }
  before = catalog.sections[@order[step - 1]].notation
  if before == catalog.sections[@order[step]].notation { none } else { before }
}
