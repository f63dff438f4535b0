// What a reading list costs, worked out from the list alone. The search keeps its own figures.
import ./catalog { Catalog, NotationId, SectionId }

pub spec fn pages_in(catalog: Catalog, order: [SectionId]) -> Int {
  order.sum(id => catalog.sections.get(id)?.pages else 0)
}

// The first notation is free. A change back to an earlier one counts like any other.
pub spec fn is_change(catalog: Catalog, order: [SectionId], step: Int) -> Bool {
  0 < step < order.size
    and catalog.sections.get(order[step - 1])?.notation
      != catalog.sections.get(order[step])?.notation
}

pub spec fn changes_in(catalog: Catalog, order: [SectionId]) -> Int {
  range_list(0, order.size).count(step => is_change(catalog, order, step))
}

// The notation that she leaves at this step, if it's in another one than the step before.
pub fn change_at(catalog: Catalog, order: [SectionId], step: Size) -> NotationId? {
  claim (result is not none) == is_change(catalog, order, step)
  claim if result is some(left) { left == catalog.sections[order[step - 1]].notation }

  if step == 0 { return none }
  before = catalog.sections[order[step - 1]].notation
  if before == catalog.sections[order[step]].notation { none } else { before }
}

pub data Tally { pages: Int, changes: Int }

pub fn tally(catalog: Catalog, order: [SectionId]) -> Tally {
  claim result.pages == pages_in(catalog, order)
  claim result.changes == changes_in(catalog, order)

  var pages = 0, changes = 0
  for step, id in order {
    pages += catalog.sections[id].pages
    if change_at(catalog, order, step) is not none { changes += 1 }
  }

  Tally { pages, changes }
}
