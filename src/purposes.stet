// Works out why each section is on the list.
import ./catalog { Catalog }
import ./idea_sets { IdeaId }
import ./route { falls_short, is_route, reaches_goals }
import ./sections { SectionId }
import ./study { covers, is_learned, is_least, learns_as_much, starting_ideas }

// An idea that a step is the first to teach, and the positions of the later steps that assume it.
pub data Purpose { idea: IdeaId, is_goal: Bool, needed_by: List<Size>, is_awaited: Bool = false }

spec fn assumes(catalog: Catalog, order: [SectionId], step: Int, idea: Int) -> Bool {
  0 <= step < order.size
    and order[step] < catalog.sections.size
    and any assumed in catalog.sections[order[step]].assumes { assumed == idea }
}

spec fn is_awaited(catalog: Catalog, idea: Int) -> Bool {
  any tick in catalog.waiting.ticks {
    any awaited in tick.awaits { awaited == idea }
  }
}

spec fn is_needed(catalog: Catalog, order: [SectionId], idea: Int) -> Bool {
  (any goal in catalog.goals { goal == idea })
    or is_awaited(catalog, idea)
    or any user in 0..order.size { assumes(catalog, order, user, idea) }
}

// The step teaches the idea itself, she first meets it there, and something needs it.
spec fn is_purpose(catalog: Catalog, order: [SectionId], step: Int, idea: Int) -> Bool {
  0 <= step < order.size
    and order[step] < catalog.sections.size
    and (any taught in catalog.sections[order[step]].teaches { taught == idea })
    and not is_learned(catalog, order[..step], idea)
    and is_needed(catalog, order, idea)
}

// These are the steps that assume the idea, and no others.
spec fn are_users(catalog: Catalog, order: [SectionId], idea: Int, steps: [Size]) -> Bool {
  (every user in steps { assumes(catalog, order, user, idea) }) and every user in 0..order.size {
    if assumes(catalog, order, user, idea) { steps.has(user) }
  }
}

// These are all of the step's purposes, and each is true.
pub spec fn are_purposes(
  catalog: Catalog,
  order: [SectionId],
  step: Int,
  found: [Purpose],
) -> Bool {
  (every purpose in found {
    is_purpose(catalog, order, step, purpose.idea)
      and purpose.is_goal == catalog.goals.has(purpose.idea)
      and purpose.is_awaited == is_awaited(catalog, purpose.idea)
      and are_users(catalog, order, purpose.idea, purpose.needed_by)
  })
    and every idea: IdeaId {
      if is_purpose(catalog, order, step, idea) {
        any purpose in found { purpose.idea == idea }
      }
    }
}

// The step has a purpose, and each one names a goal, a tick or steps that come later.
pub spec fn is_explained(step: Int, found: [Purpose]) -> Bool {
  found.size > 0 and every purpose in found {
    (purpose.is_goal or purpose.is_awaited or purpose.needed_by.size > 0)
      and every user in purpose.needed_by { user > step }
  }
}

// What a step with no purpose adds sets off no tick, so nothing that's needed is lost without it.
proof fn loses_nothing(catalog: Catalog, order: [SectionId], step: Size, end: Int) {
  require step < end <= order.size, order[step] < catalog.sections.size
  require every idea in catalog.sections[order[step]].teaches {
    not is_purpose(catalog, order, step, idea)
  }

  claim every idea: IdeaId {
    if is_needed(catalog, order, idea) and is_learned(catalog, order[..end], idea) {
      is_learned(catalog, order.without(step)[..end - 1], idea)
    }
  }

  teaches = catalog.sections[order[step]].teaches
  rest = order.without(step)[..end - 1]
  prove every ideas: SpecSet<Int>, idea: IdeaId {
    if covers(catalog, rest, ideas)
        and is_needed(catalog, order, idea)
        and is_learned(catalog, order[..end], idea) {
      ideas.has(idea)
    }
  } by {
    more = ideas.union(SpecSet.of(teaches.map(taught => Int(taught))))

    // Each needed idea that the step teaches was learned before it, so no tick gains by the rest.
    prove every other: IdeaId {
      if more.has(other) and is_needed(catalog, order, other) { ideas.has(other) }
    }

    prove covers(catalog, order[..end], more)
  }
}

// Without a step that has no purpose, the rest would still reach the goals in the same order.
proof fn has_a_purpose(catalog: Catalog, order: [SectionId], step: Size) {
  require is_route(catalog, order), step < order.size
  claim any idea in catalog.sections[order[step]].teaches { is_purpose(catalog, order, step, idea) }

  rest = order.without(step)
  if every idea in catalog.sections[order[step]].teaches {
    not is_purpose(catalog, order, step, idea)
  } {
    prove every at, id in rest {
      every idea in catalog.sections[id].assumes { is_learned(catalog, rest[..at], idea) }
    } by {
      if at >= step { loses_nothing(catalog, order, step, at + 1) }
    }

    loses_nothing(catalog, order, step, order.size)
    prove reaches_goals(catalog, rest)
    prove falls_short(catalog, rest)  // This contradicts the line above.
  }
}

proof fn route_is_explained(catalog: Catalog, order: [SectionId], step: Size, found: [Purpose]) {
  require is_route(catalog, order), step < order.size, are_purposes(catalog, order, step, found)
  claim is_explained(step, found)

  has_a_purpose(catalog, order, step)
  prove every user in 0..=step, idea: IdeaId {
    if assumes(catalog, order, user, idea) { is_learned(catalog, order[..step], idea) }
  } by {
    learns_as_much(catalog, order[..user], order[..step])
  }
}

// Returns the purposes of each step. Ideas that a step only teaches in passing are left out.
pub fn find_purposes(catalog: Catalog, order: [SectionId]) -> List<List<Purpose>> {
  claim result.size == order.size
  claim every step, found in result { are_purposes(catalog, order, step, found) }
  claim if is_route(catalog, order) {
    every step, found in result { is_explained(step, found) }
  } by {
    prove every step, found in result { is_explained(step, found) } by {
      route_is_explained(catalog, order, step, found)
    }
  }

  assumed_by = users_by_idea(catalog, order)
  goals = Set.of(catalog.goals)
  var learned = starting_ideas(catalog), purposes = List<List<Purpose>>()
  for at, id in order {
    invariant purposes.size == at
    invariant every step, found in purposes { are_purposes(catalog, order, step, found) }
    invariant is_least(catalog, order[..at], learned)

    teaches = catalog.sections[id].teaches
    var found = List<Purpose>()
    for done, idea in teaches {
      invariant every purpose in found {
        is_purpose(catalog, order, at, purpose.idea)
          and purpose.is_goal == catalog.goals.has(purpose.idea)
          and purpose.is_awaited == is_awaited(catalog, purpose.idea)
          and are_users(catalog, order, purpose.idea, purpose.needed_by)
      }

      invariant every other in teaches[..done] {
        if is_purpose(catalog, order, at, other) {
          any purpose in found { purpose.idea == other }
        }
      }

      if learned.has(idea) { continue }
      purpose = Purpose {
        idea,
        is_goal: goals.has(idea),
        needed_by: assumed_by[idea],
        is_awaited: catalog.waiting.awaits(idea),
      }

      prove if purpose.needed_by.size > 0 { assumes(catalog, order, purpose.needed_by[0], idea) }
      if purpose.is_goal or purpose.is_awaited or not purpose.needed_by.is_empty() {
        found.push(purpose)
      }
    }

    catalog.learn(edit learned, teaches)
    purposes.push(found)
  }

  purposes
}

fn users_by_idea(catalog: Catalog, order: [SectionId]) -> List<List<Size>> {
  claim every idea, steps in result { are_users(catalog, order, idea, steps) }

  var users = List.filled(catalog.ideas.size, List<Size>())
  for at, id in order {
    ideas = catalog.sections[id].assumes
    for done, assumed in ideas {
      invariant every idea, steps in users {
        (every user in steps { assumes(catalog, order, user, idea) })
          and (every user in 0..at {
            if assumes(catalog, order, user, idea) { steps.has(user) }
          })
          and if ideas[..done].has(idea) { steps.has(at) }
      }

      users[assumed].push(at)
    }
  }

  users
}
