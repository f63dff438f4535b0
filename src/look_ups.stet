// The ideas that the student may find outside her books.
import bitset { BitSet }
import ./catalog { Catalog, IdeaId, Pages, Section, SectionId }
import ./study { add_all }

pub spec fn is_look_up(catalog: Catalog, id: Int) -> Bool {
  0 <= id < catalog.sections.size and catalog.sections[id].notation is none
}

pub fn book_sections(catalog: Catalog) -> List<SectionId> {
  claim every id in 0..catalog.sections.size { result.has(id) or is_look_up(catalog, id) }

  var ids = List<SectionId>()
  for id, section in catalog.sections {
    if not section.is_look_up() { ids.push(id) }
  }

  ids
}

// A look-up assumes nothing, and teaches its one idea.
pub fn look_up(names: [Text], idea: IdeaId, pages: Pages) -> Section {
  claim result.is_look_up() and result.pages == pages
  claim result.assumes.is_empty() and result.teaches == [idea]

  Section {
    book: "Look up",
    title: names[idea],
    notation: none,
    pages,
    assumes: [],
    teaches: [idea],
  }
}

// The ideas that a list looks up, in its order.
pub spec fn ideas_looked_up(catalog: Catalog, order: [SectionId]) -> [IdeaId] {
  order.flat_map(id => if is_look_up(catalog, id) { catalog.sections[id].teaches } else { [] })
}

pub fn looked_up(catalog: Catalog, order: [SectionId]) -> List<IdeaId> {
  claim result == ideas_looked_up(catalog, order)

  var ideas = List<IdeaId>()
  for id in order {
    if catalog.sections[id].is_look_up() { ideas.extend(catalog.sections[id].teaches) }
  }

  ideas
}

pub fn look_up_pages(catalog: Catalog, order: [SectionId]) -> Int {
  order.sum(id => if catalog.sections[id].is_look_up() {
    Int(catalog.sections[id].pages)
  } else {
    0
  })
}

// The catalog as if she knew what the list looks up, and could look up nothing else. Its look-ups
// stay, so that no section's number changes, but they teach nothing.
pub fn after_look_ups(catalog: Catalog, order: [SectionId]) -> Catalog {
  sections = catalog.sections.map(section => {
    Section { ..section, teaches: if section.is_look_up() { [] } else { section.teaches } }
  })

  Catalog { ..catalog, sections, known: catalog.known + looked_up(catalog, order), spellings: [] }
}

// If she gave a length, allows each idea that has neither a section nor a look-up yet.
pub fn allow_untaught(take catalog: Catalog, length: Pages?) -> Catalog {
  pages = length else return catalog
  var taught = BitSet.new()
  for section in catalog.sections { add_all(edit taught, section.teaches) }
  for idea in 0..catalog.ideas.size {
    if not taught.has(idea) { catalog.sections.push(look_up(catalog.ideas, idea, pages)) }
  }

  catalog
}
