// The ideas that the student may find outside her books.
import bitset { BitSet }
import ./catalog { Catalog }
import ./gaps { Gap, are_gaps, find_gaps, is_reachable }
import ./idea_sets { IdeaId, add_all }
import ./route { reaches_goals }
import ./sections { Pages, Section, SectionId }
import ./study { is_learned, is_readable, once_is_enough }

pub spec fn is_look_up(catalog: Catalog, id: Int) -> Bool {
  0 <= id < catalog.sections.size and catalog.sections[id].notation is none
}

pub fn book_sections(catalog: Catalog) -> List<SectionId> {
  claim every id in 0..catalog.sections.size { result.has(id) or is_look_up(catalog, id) }

  var ids = List<SectionId>()
  for id, section in catalog.sections {
    if not section.is_look_up() { ids.push(id) }
  }

  ids
}

// A look-up assumes nothing, and teaches its one idea.
pub fn look_up(names: [Text], idea: IdeaId, pages: Pages) -> Section {
  claim result.is_look_up() and result.pages == pages
  claim result.assumes.is_empty() and result.teaches == [idea]

  Section {
    book: "Look up",
    title: names[idea],
    notation: none,
    pages,
    assumes: [],
    teaches: [idea],
  }
}

// The ideas that a list looks up, in its order.
pub spec fn ideas_looked_up(catalog: Catalog, order: [SectionId]) -> [IdeaId] {
  order.flat_map(id => if is_look_up(catalog, id) { catalog.sections[id].teaches } else { [] })
}

pub fn looked_up(catalog: Catalog, order: [SectionId]) -> List<IdeaId> {
  claim result == ideas_looked_up(catalog, order)
  claim every idea: IdeaId {
    result.has(idea) == any id in order {
      is_look_up(catalog, id) and catalog.sections[id].teaches.has(idea)
    }
  }

  var ideas = List<IdeaId>()
  for id in order {
    if catalog.sections[id].is_look_up() { ideas.extend(catalog.sections[id].teaches) }
  }

  ideas
}

pub fn look_up_pages(catalog: Catalog, order: [SectionId]) -> Int {
  claim result
    == order.sum(id => if is_look_up(catalog, id) { catalog.sections[id].pages } else { 0 })

  order.sum(id => if catalog.sections[id].is_look_up() {
    Int(catalog.sections[id].pages)
  } else {
    0
  })
}

// She knows what the list looks up, and can look up nothing else. The look-ups stay, so that no
// section's number changes, but they teach nothing.
spec fn is_after(catalog: Catalog, order: [SectionId], after: Catalog) -> Bool {
  after.ideas == catalog.ideas
    and after.goals == catalog.goals
    and after.waiting.ticks == catalog.waiting.ticks
    and (every idea: IdeaId {
      after.known.has(idea)
        == (catalog.known.has(idea) or any id in order {
          is_look_up(catalog, id) and catalog.sections[id].teaches.has(idea)
        })
    })
    and after.sections.size == catalog.sections.size
    and every id, section in catalog.sections {
      after.sections[id].assumes == section.assumes
        and after.sections[id].notation == section.notation
        and after.sections[id].pages == section.pages
        and after.sections[id].is_ticked == section.is_ticked
        and if is_look_up(catalog, id) {
          after.sections[id].teaches.size == 0
        } else {
          after.sections[id].teaches == section.teaches
        }
    }
}

// The list can still be read afterward, and so can the list followed by any other.
proof fn same_goals(catalog: Catalog, order: [SectionId], after: Catalog) {
  require is_after(catalog, order, after),
    is_readable(catalog, order),
    reaches_goals(catalog, order)
  claim every goal in catalog.goals { is_reachable(after, goal) == is_reachable(catalog, goal) }

  prove is_readable(after, order)
  prove every goal in catalog.goals {
    if is_reachable(catalog, goal) { is_learned(after, order, goal) }
  }

  prove every other: List<SectionId>, idea: IdeaId {
    if is_readable(after, other) and is_learned(after, other, idea) { is_reachable(catalog, idea) }
  } by {
    can_follow(catalog, order, after, other, idea)
  }
}

proof fn can_follow(
  catalog: Catalog,
  order: [SectionId],
  after: Catalog,
  other: [SectionId],
  idea: IdeaId,
) {
  require is_after(catalog, order, after), is_readable(catalog, order)
  claim if is_readable(after, other) and is_learned(after, other, idea) {
    is_reachable(catalog, idea)
  }

  if is_readable(after, other) and is_learned(after, other, idea) {
    prove is_learned(catalog, order + other, idea)
    once_is_enough(catalog, order + other)
  }
}

// The catalog as if she knew what the list looks up, and could look up nothing else.
pub fn after_look_ups(catalog: Catalog, order: [SectionId]) -> Catalog {
  claim is_after(catalog, order, result)

  sections = catalog.sections.map(section => {
    Section { ..section, teaches: if section.is_look_up() { [] } else { section.teaches } }
  })

  Catalog { ..catalog, sections, known: catalog.known + looked_up(catalog, order) }
}

// These name just the ideas that are out of reach once the list's look-ups are known. A goal is
// among them only if no other look-ups would have reached it either.
pub spec fn are_gaps_left(catalog: Catalog, order: [SectionId], gaps: [Gap]) -> Bool {
  (any after: Catalog { is_after(catalog, order, after) and are_gaps(after, gaps) })
    and every goal in catalog.goals {
      if goal < catalog.ideas.size {
        (any gap in gaps { gap.idea == goal }) == not is_reachable(catalog, goal)
      }
    }
}

pub fn find_gaps_left(catalog: Catalog, order: [SectionId]) -> List<Gap> {
  proved require is_readable(catalog, order), reaches_goals(catalog, order)
  claim are_gaps_left(catalog, order, result)

  after = after_look_ups(catalog, order)
  proof same_goals(catalog, order, after)
  find_gaps(after)
}

spec fn is_untaught(catalog: Catalog, idea: Int) -> Bool {
  0 <= idea < catalog.ideas.size and every section in catalog.sections {
    every taught in section.teaches { taught != idea }
  }
}

spec fn looks_up(section: Section, idea: Int, length: Pages?) -> Bool {
  section.notation is none
    and section.assumes.size == 0
    and section.teaches.size == 1
    and section.teaches[0] == idea
    and length == section.pages
}

// If she gave a length, allows each idea that has neither a section nor a look-up yet.
pub fn allow_untaught(take catalog: Catalog, length: Pages?) -> Catalog {
  claim result == Catalog { ..old catalog, sections: result.sections }
  claim result.sections.size >= (old catalog).sections.size
    and every id, section in result.sections {
      if id < (old catalog).sections.size {
        section == (old catalog).sections[id]
      } else {
        any idea in section.teaches {
          is_untaught(old catalog, idea) and looks_up(section, idea, length)
        }
      }
    }

  claim every idea: IdeaId {
    if length is not none and is_untaught(old catalog, idea) {
      any section in result.sections { looks_up(section, idea, length) }
    }
  }

  pages = length else return catalog
  var taught = BitSet.new()
  for section in catalog.sections { add_all(edit taught, section.teaches) }
  prove every idea in 0..catalog.ideas.size { taught.has(idea) != is_untaught(catalog, idea) }
  var look_ups = List<Section>()
  for idea in 0..catalog.ideas.size {
    if not taught.has(idea) { look_ups.push(look_up(catalog.ideas, idea, pages)) }
  }

  catalog.sections.append(look_ups)
  catalog
}
