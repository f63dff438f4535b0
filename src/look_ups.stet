// The ideas that the student may find outside her books.
import bitset { BitSet }
import ./catalog { Catalog, IdeaId, Pages, Section }
import ./study { add_all }

// A look-up assumes nothing, and teaches its one idea.
pub fn look_up(names: [Text], idea: IdeaId, pages: Pages) -> Section {
  claim result.is_look_up() and result.pages == pages
  claim result.assumes.is_empty() and result.teaches == [idea]

  Section {
    book: "Look up",
    title: names[idea],
    notation: none,
    pages,
    assumes: [],
    teaches: [idea],
  }
}

// Allows each idea that has neither a section nor a look-up yet.
pub fn allow_untaught(edit catalog: Catalog, pages: Pages) {
  var taught = BitSet.new()
  for section in catalog.sections { add_all(edit taught, section.teaches) }
  for idea in 0..catalog.ideas.size {
    if not taught.has(idea) { catalog.sections.push(look_up(catalog.ideas, idea, pages)) }
  }
}
