// Chooses and orders the sections to read.
import ./catalog { Catalog, SectionId }
import ./route { is_route, open_goals, passes_check, trim }
import ./study { study }

pub data Plan { order: List<SectionId> }

pub fn make_plan(catalog: Catalog) -> Plan {
  claim is_route(catalog, result.order)

  everything = List.filled_by(catalog.sections.size, id => Size(id))
  order = study(catalog, trim(catalog, open_goals(catalog), everything)).order
  if not passes_check(catalog, order) { panic("the search only proposes routes") }
  Plan { order }
}
