// The ideas that the student may find outside her books.
import bitset { BitSet }
import ./catalog { Catalog, IdeaId, Pages, Section, SectionId }
import ./study { add_all }

pub spec fn is_look_up(catalog: Catalog, id: Int) -> Bool {
  0 <= id < catalog.sections.size and catalog.sections[id].notation is none
}

pub fn book_sections(catalog: Catalog) -> List<SectionId> {
  claim every id in 0..catalog.sections.size { result.has(id) or is_look_up(catalog, id) }

  var ids = List<SectionId>()
  for id, section in catalog.sections {
    if not section.is_look_up() { ids.push(id) }
  }

  ids
}

// A look-up assumes nothing, and teaches its one idea.
pub fn look_up(names: [Text], idea: IdeaId, pages: Pages) -> Section {
  claim result.is_look_up() and result.pages == pages
  claim result.assumes.is_empty() and result.teaches == [idea]

  Section {
    book: "Look up",
    title: names[idea],
    notation: none,
    pages,
    assumes: [],
    teaches: [idea],
  }
}

// Allows each idea that has neither a section nor a look-up yet.
pub fn allow_untaught(edit catalog: Catalog, pages: Pages) {
  var taught = BitSet.new()
  for section in catalog.sections { add_all(edit taught, section.teaches) }
  for idea in 0..catalog.ideas.size {
    if not taught.has(idea) { catalog.sections.push(look_up(catalog.ideas, idea, pages)) }
  }
}
