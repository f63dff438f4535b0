// What it takes to reach the goals without ever changing notation.
import bitset { BitSet }
import ./catalog { Catalog }
import ./cost { pages_in, tally }
import ./gaps { is_reachable }
import ./idea_sets { IdeaId, has_all, includes, is_within, members }
import ./route { open_goals, reaches_goals }
import ./sections { NotationId, SectionId }
import ./study { is_learned, is_readable, starting_ideas, study }
import ./waiting { has_backgrounds }

spec fn is_all_in(catalog: Catalog, notation: NotationId, sections: [SectionId]) -> Bool {
  every id in sections { catalog.sections.get(id)?.notation == notation }
}

// The notation's sections reach every reachable goal by themselves.
spec fn is_enough(catalog: Catalog, notation: NotationId) -> Bool {
  any order: List<SectionId> {
    is_readable(catalog, order)
      and reaches_goals(catalog, order)
      and is_all_in(catalog, notation, order)
  }
}

// These include all the ideas that the goals rest on in the notation, and all its unticked sections
// that teach one which she doesn't know. The way back goes through waiting ticks too, in any
// notation. The shortest such list has just those sections.
spec fn holds_up_goals(
  catalog: Catalog,
  notation: NotationId,
  ideas: SpecSet<Int>,
  sections: [SectionId],
) -> Bool {
  (every goal in catalog.goals {
    if is_reachable(catalog, goal) { ideas.has(goal) }
  })
    and (every id, section in catalog.sections {
      if section.notation == notation
          and not section.is_ticked
          and is_wanted(catalog, ideas, section.teaches) {
        sections.has(id) and includes(ideas, section.assumes)
      }
    })
    and every tick in catalog.waiting.ticks {
      if is_wanted(catalog, ideas, tick.teaches) { includes(ideas, tick.awaits) }
    }
}

spec fn is_wanted(catalog: Catalog, ideas: SpecSet<Int>, teaches: [IdeaId]) -> Bool {
  any idea in teaches { ideas.has(idea) and not is_learned(catalog, [], idea) }
}

// If the notation is enough, the goals rest on at least `cost` pages of it.
pub spec fn rivals(catalog: Catalog, notation: NotationId, cost: Int) -> Bool {
  every ideas: SpecSet<Int>, sections: List<SectionId> {
    if is_enough(catalog, notation) and holds_up_goals(catalog, notation, ideas, sections) {
      cost <= pages_in(catalog, sections)
    }
  }
}

// Sections of one notation that reach the goals, though some may be spare.
pub data Rival { sections: List<SectionId>, pages: Int }

// Returns none if no notation is enough. The rule holds at any size, so this has no budget.
pub fn shortest_rival(catalog: Catalog) -> Rival? {
  claim every notation: NotationId {
    if result is some(rival) {
      rivals(catalog, notation, rival.pages)
    } else {
      not is_enough(catalog, notation)
    }
  }

  // With nothing to reach, even a notation that has no sections is enough.
  known = starting_ideas(catalog)
  goals = open_goals(catalog).filter(goal => not known.has(goal))
  if goals.is_empty() { return Rival { sections: [], pages: 0 } }
  groups = sections_by_notation(catalog)

  var shortest: Rival? = none
  for notation, own in groups {
    invariant every done: NotationId {
      if groups.has(done) and not _rest.has(done) {
        if shortest is some(rival) {
          rivals(catalog, done, rival.pages)
        } else {
          not is_enough(catalog, done)
        }
      }
    }

    reading = study(catalog, own)
    if not has_all(reading.learned, goals) { continue }
    needed = leading_to(catalog, goals, known, reading.order)
    pages = tally(catalog, needed).pages
    prove every ideas: SpecSet<Int>, sections: List<SectionId> {
      if holds_up_goals(catalog, notation, ideas, sections) { pages <= pages_in(catalog, sections) }
    } by {
      part_has_fewer_pages(catalog, needed, sections)
    }

    if not (shortest is some(rival) and rival.pages <= pages) {
      shortest = Rival { sections: needed, pages }
    }
  }

  shortest
}

fn sections_by_notation(catalog: Catalog) -> Map<NotationId, List<SectionId>> {
  claim every notation, own in result { is_all_in(catalog, notation, own) }
  claim every id, section in catalog.sections {
    if section.notation is some(notation) { result.get(notation) is some(own) and own.has(id) }
  }

  var groups = Map<NotationId, List<SectionId>>()
  for id, section in catalog.sections {
    if section.notation is some(notation) { groups.get_or_insert(notation, []).push(id) }
  }

  groups
}

// Works back from the goals, through the waiting ticks too, and keeps the first section to teach
// each idea that she needs.
fn leading_to(
  catalog: Catalog,
  goals: [IdeaId],
  known: BitSet,
  order: [SectionId],
) -> List<SectionId> {
  proved require every idea: IdeaId { known.has(idea) == is_learned(catalog, [], idea) }
  proved require every goal in goals { catalog.goals.has(goal) and is_reachable(catalog, goal) }
  proved require every id in order {
    id < catalog.sections.size and not catalog.sections[id].is_ticked
  }

  claim result.all_distinct(id => id)
  claim every notation: NotationId, ideas: SpecSet<Int>, sections: List<SectionId> {
    if is_all_in(catalog, notation, order) and holds_up_goals(catalog, notation, ideas, sections) {
      every id in result { sections.has(id) }
    }
  }

  var first_teachers = Map<IdeaId, SectionId>()
  for id in reverse order {
    for idea in catalog.sections[id].teaches { first_teachers[idea] = id }
  }

  prove every notation: NotationId, ideas: SpecSet<Int>, sections: List<SectionId> {
    if holds_up_goals(catalog, notation, ideas, sections) {
      has_backgrounds(catalog.waiting.ticks, ideas, members(known))
    }
  }

  var wanted = BitSet.new(), kept = Set<SectionId>()
  catalog.waiting.add_with_awaited(edit wanted, goals, known)
  for id in reverse order {
    invariant every notation: NotationId, ideas: SpecSet<Int>, sections: List<SectionId> {
      if is_all_in(catalog, notation, order)
          and holds_up_goals(catalog, notation, ideas, sections) {
        (every other in kept { sections.has(other) }) and is_within(wanted, ideas)
      }
    }

    invariant every idea: IdeaId { not (wanted.has(idea) and known.has(idea)) }

    section = catalog.sections[id]
    if section.teaches.any(idea => wanted.has(idea) and first_teachers.get(idea) == id) {
      kept.add(id)
      catalog.waiting.add_with_awaited(edit wanted, section.assumes, known)
    }
  }

  kept.keys().reversed()
}

proof fn part_has_fewer_pages(catalog: Catalog, part: [SectionId], whole: [SectionId]) {
  require part.all_distinct(id => id), every id in part { whole.has(id) }
  claim pages_in(catalog, part) <= pages_in(catalog, whole)
  decreases part.size

  if part.last() is some(last) and whole.find(last) is some(at) {
    part_has_fewer_pages(catalog, part[..part.size - 1], whole.without(at))
  }
}
