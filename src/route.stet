// The rules that a reading list has to keep, however it was found.
import ./catalog { Catalog, is_look_up_at }
import ./gaps { is_reachable, reachable_ideas }
import ./idea_sets { IdeaId, has_all }
import ./sections { SectionId }
import ./study { is_learned, is_readable, learns_as_much, once_is_enough, study, without_repeats }

pub spec fn reaches_goals(catalog: Catalog, order: [SectionId]) -> Bool {
  every goal in catalog.goals {
    if is_reachable(catalog, goal) { is_learned(catalog, order, goal) }
  }
}

// No way of reading some or all of these sections reaches the goals.
pub spec fn falls_short(catalog: Catalog, sections: [SectionId]) -> Bool {
  every other: List<SectionId> {
    if is_readable(catalog, other) and (every id in other { sections.has(id) }) {
      not reaches_goals(catalog, other)
    }
  }
}

// The list's other look-ups and all her books don't reach the goals, in any order.
pub spec fn is_last_resort(catalog: Catalog, order: [SectionId], at: Size) -> Bool {
  at < order.size and every other: List<SectionId> {
    if is_readable(catalog, other)
        and (every id in other { order.without(at).has(id) or not is_look_up_at(catalog, id) }) {
      not reaches_goals(catalog, other)
    }
  }
}

// She never looks up an idea that her books and the list's other look-ups can teach her.
pub proof fn nothing_needless(catalog: Catalog, order: [SectionId], at: Size, other: [SectionId]) {
  require is_route(catalog, order), at < order.size, is_look_up_at(catalog, order[at])
  require is_readable(catalog, other)
  require every id in other { order.without(at).has(id) or not is_look_up_at(catalog, id) }
  claim any idea in catalog.sections[order[at]].teaches { not is_learned(catalog, other, idea) }

  // Otherwise she could read `other` in its place.
  instead = other + order.without(at)
  if every idea in catalog.sections[order[at]].teaches { is_learned(catalog, other, idea) } {
    prove every step in 0..instead.size {
      every idea in catalog.sections[instead[step]].assumes {
        is_learned(catalog, instead[..step], idea)
      }
    } by {
      if step >= other.size {
        own = step - other.size
        learns_as_much(catalog, order[..if own < at { own } else { own + 1 }], instead[..step])
      }
    }

    learns_as_much(catalog, order, instead)
    once_is_enough(catalog, instead)
    learns_as_much(catalog, instead, without_repeats(instead))

    prove reaches_goals(catalog, without_repeats(instead))
    prove is_last_resort(catalog, order, at)  // This contradicts the line above.
  }
}

pub spec fn is_route(catalog: Catalog, order: [SectionId]) -> Bool {
  is_readable(catalog, order)
    and reaches_goals(catalog, order)
    and (every at in 0..order.size { falls_short(catalog, order.without(at)) })
    and every at, id in order {
      if is_look_up_at(catalog, id) { is_last_resort(catalog, order, at) }
    }
}

// The goals that she doesn't know yet, and can reach.
pub fn open_goals(catalog: Catalog) -> List<IdeaId> {
  claim every goal in result {
    catalog.goals.has(goal) and is_reachable(catalog, goal) and not catalog.known.has(goal)
  }

  claim every goal in catalog.goals {
    if is_reachable(catalog, goal) { result.has(goal) or catalog.known.has(goal) }
  }

  reachable = reachable_ideas(catalog)
  catalog.goals.filter(goal => reachable.has(goal) and not catalog.known.has(goal))
}

pub fn can_skip(catalog: Catalog, goals: [IdeaId], sections: [SectionId], at: Size) -> Bool {
  require at < sections.size
  claim if not result
      and (every goal in goals { catalog.goals.has(goal) and is_reachable(catalog, goal) }) {
    falls_short(catalog, sections.without(at))
  }

  var others = copy sections
  _ = others.remove(at)
  has_all(study(catalog, others).learned, goals)
}

pub fn passes_check(catalog: Catalog, order: [SectionId]) -> Bool {
  claim if result { is_route(catalog, order) }

  goals = open_goals(catalog)
  reading = study(catalog, order)

  // A study keeps the order that it's given if every section is ready in its turn.
  if reading.order != order or not has_all(reading.learned, goals) { return false }
  for at in 0..order.size {
    if can_skip(catalog, goals, order, at) { return false }
  }

  has_only_last_resorts(catalog, goals, order)
}

fn has_only_last_resorts(catalog: Catalog, goals: [IdeaId], order: [SectionId]) -> Bool {
  proved require every goal in goals { catalog.goals.has(goal) and is_reachable(catalog, goal) }
  claim if result {
    every at, id in order {
      if is_look_up_at(catalog, id) { is_last_resort(catalog, order, at) }
    }
  }

  books = book_sections(catalog)
  with_books = order + books[..]
  for at, id in order {
    if not catalog.sections[id].is_look_up() { continue }
    if can_skip(catalog, goals, with_books, at) { return false }
  }

  true
}

fn book_sections(catalog: Catalog) -> List<SectionId> {
  claim every id in 0..catalog.sections.size { result.has(id) or is_look_up_at(catalog, id) }

  var ids = List<SectionId>()
  for id, section in catalog.sections {
    if not section.is_look_up() { ids.push(id) }
  }

  ids
}
