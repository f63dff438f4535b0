// What a reading list costs, worked out from the list alone. The search keeps its own figures.
import ./catalog { Catalog }
import ./sections { NotationId, SectionId }

pub spec fn pages_in(catalog: Catalog, order: [SectionId]) -> Int {
  order.sum(id => catalog.sections.get(id)?.pages else 0)
}

// The notation of the last step before this one that isn't a look-up.
pub spec fn notation_before(catalog: Catalog, order: [SectionId], step: Int) -> NotationId? {
  decreases step

  if not (0 < step <= order.size) { return none }
  catalog.sections.get(order[step - 1])?.notation else notation_before(catalog, order, step - 1)
}

// The first notation is free. A change back to an earlier one counts like any other.
pub spec fn is_change(catalog: Catalog, order: [SectionId], step: Int) -> Bool {
  0 <= step < order.size
    and catalog.sections.get(order[step])?.notation is some(own)
    and notation_before(catalog, order, step) is some(before)
    and before != own
}

pub spec fn changes_in(catalog: Catalog, order: [SectionId]) -> Int {
  range_list(0, order.size).count(step => is_change(catalog, order, step))
}

// The notation that she leaves at this step, if it's in another one than the section before.
pub fn change_at(catalog: Catalog, order: [SectionId], step: Size) -> NotationId? {
  claim (result is not none) == is_change(catalog, order, step)
  claim if result is some(left) { notation_before(catalog, order, step) == left }

  own = try catalog.sections[order[step]].notation
  for at in reverse 0..step {
    before = catalog.sections[order[at]].notation else continue
    return if before == own { none } else { before }
  }

  none
}

pub data Tally { pages: Int, changes: Int }

pub fn tally(catalog: Catalog, order: [SectionId]) -> Tally {
  claim result.pages == pages_in(catalog, order)
  claim result.changes == changes_in(catalog, order)

  var pages = 0, changes = 0
  for step, id in order {
    pages += catalog.sections[id].pages
    if change_at(catalog, order, step) is not none { changes += 1 }
  }

  Tally { pages, changes }
}
