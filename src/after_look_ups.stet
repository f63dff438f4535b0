// What a list looks up, and the catalog as it stands once she has done so.
import ./catalog { Catalog, is_look_up_at }
import ./idea_sets { IdeaId }
import ./sections { Section, SectionId }

// The ideas that a list looks up, in its order.
pub spec fn look_up_ideas_in(catalog: Catalog, order: [SectionId]) -> [IdeaId] {
  order.flat_map(id => if is_look_up_at(catalog, id) { catalog.sections[id].teaches } else { [] })
}

pub fn look_up_ideas(catalog: Catalog, order: [SectionId]) -> List<IdeaId> {
  claim result == look_up_ideas_in(catalog, order)
  claim every idea: IdeaId {
    result.has(idea) == any id in order {
      is_look_up_at(catalog, id) and catalog.sections[id].teaches.has(idea)
    }
  }

  var ideas = List<IdeaId>()
  for id in order {
    if catalog.sections[id].is_look_up() { ideas.extend(catalog.sections[id].teaches) }
  }

  ideas
}

pub fn look_up_pages(catalog: Catalog, order: [SectionId]) -> Int {
  claim result
    == order.sum(id => if is_look_up_at(catalog, id) { catalog.sections[id].pages } else { 0 })

  order.sum(id => if catalog.sections[id].is_look_up() {
    Int(catalog.sections[id].pages)
  } else {
    0
  })
}

// She knows what the list looks up, and can look up nothing else. The look-ups stay, so that no
// section's number changes, but they teach nothing.
pub spec fn is_after(catalog: Catalog, order: [SectionId], after: Catalog) -> Bool {
  after.ideas == catalog.ideas
    and after.goals == catalog.goals
    and after.waiting.ticks == catalog.waiting.ticks
    and (every idea: IdeaId {
      after.known.has(idea)
        == (catalog.known.has(idea) or any id in order {
          is_look_up_at(catalog, id) and catalog.sections[id].teaches.has(idea)
        })
    })
    and after.sections.size == catalog.sections.size
    and every id, section in catalog.sections {
      after.sections[id].assumes == section.assumes
        and after.sections[id].notation == section.notation
        and after.sections[id].pages == section.pages
        and after.sections[id].is_ticked == section.is_ticked
        and if is_look_up_at(catalog, id) {
          after.sections[id].teaches.size == 0
        } else {
          after.sections[id].teaches == section.teaches
        }
    }
}

// The catalog as if she knew what the list looks up, and could look up nothing else.
pub fn after_look_ups(catalog: Catalog, order: [SectionId]) -> Catalog {
  claim is_after(catalog, order, result)

  sections = catalog.sections.map(section => {
    Section { ..section, teaches: if section.is_look_up() { [] } else { section.teaches } }
  })

  Catalog { ..catalog, sections, known: catalog.known + look_up_ideas(catalog, order) }
}
