// Orders a set of sections so that the notation changes as seldom as possible.
//
// A stint is a run of sections in one notation. Reading a section early never hurts, so each stint
// may as well read all that it can. That leaves only the sequence of notations to choose, which a
// breadth-first search does. A look-up belongs to no stint, and is put in afterward.
import bitset { BitSet }
import ./budget { Budget }
import ./catalog { Catalog }
import ./idea_sets { IdeaId, has_all }
import ./sections { NotationId, SectionId }

// No order has fewer stints than `fewest_stints`. That's `stints`, unless the search was narrowed.
pub data Arrangement { order: List<SectionId>, stints: Size, fewest_stints: Size }

// A way to begin. `read` has the same sections as `order`.
type Opening { order: List<SectionId>, read: BitSet, learned: BitSet }

// The sections have to be readable by someone who knows `given`. The search follows at most
// `width` openings at a time, and only one once the budget is spent.
pub fn arrange(
  catalog: Catalog,
  sections: [SectionId],
  given: BitSet,
  width: Size,
  edit budget: Budget,
) -> Arrangement {
  look_ups = sections.filter(id => catalog.sections[id].is_look_up())
  if look_ups.is_empty() {
    return arrange_stints(catalog, sections, given, width, edit budget)
  }

  var learned = copy given
  for id in look_ups { catalog.learn(edit learned, catalog.sections[id].teaches) }

  in_books = sections.filter(id => not catalog.sections[id].is_look_up())
  found = arrange_stints(catalog, in_books, learned, width, edit budget)
  budget.charge_placing(sections.size)
  Arrangement { ..found, order: place_look_ups(catalog, found.order, look_ups) }
}

// Each goes at the start if a tick waits for it, or just before the first section that assumes it,
// or else at the end. Those at one place come in the order of their ideas.
fn place_look_ups(catalog: Catalog, order: [SectionId], look_ups: [SectionId]) -> List<SectionId> {
  var unplaced = Map<IdeaId, SectionId>(), steps = List<SectionId>()
  for id in look_ups.sorted_by(id => catalog.sections[id].teaches[0]) {
    idea = catalog.sections[id].teaches[0]
    if catalog.waiting.awaits(idea) { steps.push(id) } else { unplaced[idea] = id }
  }

  for id in order {
    for idea in catalog.sections[id].assumes.sorted() {
      if unplaced.swap_remove(idea) is some(look_up) { steps.push(look_up) }
    }

    steps.push(id)
  }

  steps + unplaced.keys().sorted().map(idea => unplaced[idea])
}

fn arrange_stints(
  catalog: Catalog,
  sections: [SectionId],
  given: BitSet,
  width: Size,
  edit budget: Budget,
) -> Arrangement {
  require width >= 1

  groups = group_by_notation(catalog, sections)
  var openings: List<Opening> = [Opening { order: [], read: BitSet.new(), learned: given }]
  var stints: Size = 0, narrowed_at: Size? = none
  while openings[0].order.size < sections.size {
    var longer = List<Opening>()
    for opening in openings { longer.append(continuations(catalog, groups, opening)) }
    if longer.is_empty() { panic("the sections are readable") }
    budget.charge_stint(sections.size, openings.size, longer.size)
    stints += 1

    limit = if budget.is_spent() { 1 } else { width }
    openings = best_openings(longer, limit + 1, edit budget)
    if openings.size > limit {
      openings.truncate(limit)
      narrowed_at = narrowed_at else stints
    }
  }

  // Until it was narrowed, the search saw every opening, and none of them had finished.
  fewest_stints = if narrowed_at is some(level) { max(level + 1, groups.size) } else { stints }
  Arrangement { order: openings[0].order, stints, fewest_stints }
}

// Each group is in the order of the file, which is the order that its author intended.
fn group_by_notation(catalog: Catalog, sections: [SectionId]) -> List<List<SectionId>> {
  var groups = Map<NotationId?, List<SectionId>>()
  for id in sections.sorted() {
    groups.get_or_insert(catalog.sections[id].notation, []).push(id)
  }

  groups.values()
}

// Returns the opening with one more stint, in each notation that's worth trying.
fn continuations(catalog: Catalog, groups: [List<SectionId>], opening: Opening) -> List<Opening> {
  var found = List<Opening>()
  for group in groups {
    if not group.any(id => opening.can_read(catalog, id)) { continue }
    var longer = copy opening
    longer.read_stint(catalog, group)

    // A notation has to be visited some time, so a visit that finishes it is as good as any.
    if group.all(id => longer.read.has(id)) { return [longer] }
    found.push(longer)
  }

  found
}

fn Opening.can_read(self, catalog: Catalog, id: SectionId) -> Bool {
  not @read.has(id) and has_all(@learned, catalog.sections[id].assumes)
}

fn Opening.read_stint(edit self, catalog: Catalog, group: [SectionId]) {
  loop {
    read_before = @order.size
    for id in group {
      if @can_read(catalog, id) {
        @order.push(id)
        @read.add(id)
        catalog.learn(edit @learned, catalog.sections[id].teaches)
      }
    }

    if @order.size == read_before { return }
  }
}

// Returns at most `count` openings, longest first, without those that another one includes.
fn best_openings(take openings: List<Opening>, count: Size, edit budget: Budget) -> List<Opening> {
  openings.sort_by(opening => -opening.order.size)
  var best = List<Opening>()
  for opening in take openings {
    if best.size == count { break }
    budget.charge_looks(best.size)
    if not best.any(other => other.read.has_all(opening.read)) { best.push(opening) }
  }

  best
}
