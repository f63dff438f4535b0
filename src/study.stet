// What it means to read sections in order, and how far a set of sections can take the student.
import bitset { BitSet }
import ./catalog { Catalog }
import ./idea_sets { IdeaId, has_all, includes, is_within, members }
import ./sections { SectionId }
import ./waiting { is_closed }

// These include what she knew at the start, what the sections teach, and what any tick that has all
// it waits for teaches.
pub spec fn covers(catalog: Catalog, read: [SectionId], ideas: SpecSet<Int>) -> Bool {
  includes(ideas, catalog.known)
    and (every id in read {
      if id < catalog.sections.size { includes(ideas, catalog.sections[id].teaches) }
    })
    and is_closed(catalog.waiting.ticks, ideas)
}

// She has learned only the least that covers her reading, so ticks that wait for each other teach
// her nothing.
pub spec fn is_learned(catalog: Catalog, read: [SectionId], idea: Int) -> Bool {
  every ideas: SpecSet<Int> {
    if covers(catalog, read, ideas) { ideas.has(idea) }
  }
}

// She loses nothing by reading `instead`, if it teaches her all that these sections do.
pub proof fn learns_as_much(catalog: Catalog, read: [SectionId], instead: [SectionId]) {
  require every id in read {
    instead.has(id)
      or id < catalog.sections.size
        and every idea in catalog.sections[id].teaches { is_learned(catalog, instead, idea) }
  }

  claim every idea: IdeaId {
    if is_learned(catalog, read, idea) { is_learned(catalog, instead, idea) }
  }
}

// These are just the ideas that she has learned.
pub spec fn is_least(catalog: Catalog, read: [SectionId], learned: BitSet) -> Bool {
  claim if result {
    every idea: IdeaId { learned.has(idea) == is_learned(catalog, read, idea) }
  }

  covers(catalog, read, members(learned)) and every ideas: SpecSet<Int> {
    if covers(catalog, read, ideas) { is_within(learned, ideas) }
  }
}

// What she knows before she reads anything.
pub fn starting_ideas(catalog: Catalog) -> BitSet {
  claim is_least(catalog, [], result)

  var learned = BitSet.new()
  catalog.learn(edit learned, catalog.known)
  learned
}

// Each section comes after all that it assumes. Only earlier sections count, so no circle does.
// None is one that she has ticked.
pub spec fn is_readable(catalog: Catalog, order: [SectionId]) -> Bool {
  every at, id in order {
    id < catalog.sections.size
      and not catalog.sections[id].is_ticked
      and every idea in catalog.sections[id].assumes { is_learned(catalog, order[..at], idea) }
  }
}

pub spec fn without_repeats(order: [SectionId]) -> [SectionId] {
  claim every id: SectionId { result.has(id) == order.has(id) }
  claim result.all_distinct(id => id)
  decreases order.size

  last = order.last() else return []
  before = without_repeats(order[..order.size - 1])
  if before.has(last) { before } else { before + [last] }
}

// A claim about every order only covers those that fit in a List. This makes any order fit.
pub proof fn once_is_enough(catalog: Catalog, order: [SectionId]) {
  require is_readable(catalog, order)
  claim is_readable(catalog, without_repeats(order))
  claim without_repeats(order).size <= catalog.sections.size
  decreases order.size

  if order.size > 0 {
    before = order[..order.size - 1]
    once_is_enough(catalog, before)
    learns_as_much(catalog, before, without_repeats(before))
  }

  pigeonhole_in_range(without_repeats(order), id => id, 0, catalog.sections.size)
}

// No offered section could add anything to `learned`.
spec fn is_exhausted(catalog: Catalog, offered: [SectionId], learned: BitSet) -> Bool {
  covers(catalog, [], members(learned)) and every id in offered {
    id < catalog.sections.size
      and if not catalog.sections[id].is_ticked
          and (every idea in catalog.sections[id].assumes { learned.has(idea) }) {
            every idea in catalog.sections[id].teaches { learned.has(idea) }
          }
  }
}

// Whatever is read, in any order, stays within ideas that the offered sections can't add to.
proof fn nothing_escapes(
  catalog: Catalog,
  offered: [SectionId],
  learned: BitSet,
  order: [SectionId],
) {
  require is_exhausted(catalog, offered, learned), is_readable(catalog, order)
  require every id in order { offered.has(id) }
  claim covers(catalog, order, members(learned))
  decreases order.size

  if order.size > 0 {
    nothing_escapes(catalog, offered, learned, order[..order.size - 1])
  }
}

pub data Study { order: List<SectionId>, learned: BitSet }

// Reads every offered section that can be read, keeping to their order where that's possible.
pub fn study(catalog: Catalog, offered: [SectionId]) -> Study {
  claim is_readable(catalog, result.order) and every id in result.order { offered.has(id) }
  claim every idea: IdeaId {
    result.learned.has(idea) == is_learned(catalog, result.order, idea)
  }

  // No other way of reading the offered sections learns anything more.
  claim every other: List<SectionId> {
    if is_readable(catalog, other) and (every id in other { offered.has(id) }) {
      every idea: IdeaId {
        if is_learned(catalog, other, idea) { result.learned.has(idea) }
      }
    }
  }

  var order = List<SectionId>()
  var learned = starting_ideas(catalog)
  var is_read = List.filled(offered.size, false)
  loop {
    invariant every at, id in offered {
      if is_read[at] {
        id < catalog.sections.size and has_all(learned, catalog.sections[id].teaches)
      }
    }

    read_before = order.size
    for at, id in offered {
      invariant is_readable(catalog, order) and is_least(catalog, order, learned)

      invariant if order.size == read_before { is_exhausted(catalog, offered[..at], learned) }

      section = catalog.sections[id]
      if not is_read[at] and not section.is_ticked and has_all(learned, section.assumes) {
        is_read[at] = true
        order.push(id)
        catalog.learn(edit learned, section.teaches)
      }
    }

    if order.size == read_before {
      prove every other: List<SectionId> {
        if is_readable(catalog, other) and (every id in other { offered.has(id) }) {
          every idea: IdeaId {
            if is_learned(catalog, other, idea) { learned.has(idea) }
          }
        }
      } by {
        nothing_escapes(catalog, offered, learned, other)
      }

      return Study { order, learned }
    }
  }
}
