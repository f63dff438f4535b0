// Allows the student to find ideas outside her books.
import bitset { BitSet }
import ./catalog { Catalog }
import ./idea_sets { IdeaId, add_all }
import ./sections { Pages, Section, is_look_up }

// A look-up assumes nothing, and teaches its one idea.
pub fn new_look_up(names: [Text], idea: IdeaId, pages: Pages) -> Section {
  claim is_look_up(result) and result.pages == pages
  claim result.assumes.is_empty() and result.teaches == [idea]

  Section {
    book: "Look up",
    title: names[idea],
    notation: none,
    pages,
    assumes: [],
    teaches: [idea],
  }
}

spec fn is_untaught(catalog: Catalog, idea: Int) -> Bool {
  0 <= idea < catalog.ideas.size and every section in catalog.sections {
    every taught in section.teaches { taught != idea }
  }
}

// The section is a look-up of just this idea, at this length.
spec fn is_allowance(section: Section, idea: Int, length: Pages?) -> Bool {
  is_look_up(section)
    and section.assumes.size == 0
    and section.teaches.size == 1
    and section.teaches[0] == idea
    and length == section.pages
}

// If she gave a length, allows each idea that has neither a section nor a look-up yet.
pub fn allow_untaught(take catalog: Catalog, length: Pages?) -> Catalog {
  claim result == Catalog { ..old catalog, sections: result.sections }
  claim result.sections.size >= (old catalog).sections.size
    and every id, section in result.sections {
      if id < (old catalog).sections.size {
        section == (old catalog).sections[id]
      } else {
        any idea in section.teaches {
          is_untaught(old catalog, idea) and is_allowance(section, idea, length)
        }
      }
    }

  claim every idea: IdeaId {
    if length is not none and is_untaught(old catalog, idea) {
      any section in result.sections { is_allowance(section, idea, length) }
    }
  }

  pages = length else return catalog
  var taught = BitSet.new()
  for section in catalog.sections { add_all(edit taught, section.teaches) }
  prove every idea in 0..catalog.ideas.size { taught.has(idea) != is_untaught(catalog, idea) }
  var look_ups = List<Section>()
  for idea in 0..catalog.ideas.size {
    if not taught.has(idea) { look_ups.push(new_look_up(catalog.ideas, idea, pages)) }
  }

  catalog.sections.append(look_ups)
  catalog
}
