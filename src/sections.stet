// The steps that a list can have.
import ./idea_sets { IdeaId }

// Each of these is a position in one of a catalog's lists.
pub type SectionId = Size
pub type NotationId = Size

// No printed section comes near this, and it keeps every total far from overflow.
pub const max_pages = 100_000

pub type Pages = Int where 1 <= it <= max_pages

// A part of a book, or a look-up that she allows. Either can be a step of her list.
pub data Section {
  book: Text,
  title: Text,
  notation: NotationId?,  // none for a look-up
  pages: Pages,
  assumes: List<IdeaId>,
  teaches: List<IdeaId>,
  is_ticked: Bool = false,  // she has read it already
}

// Claims ask this, and the code asks the method.
pub spec fn is_look_up(section: Section) -> Bool { section.notation is none }

pub fn Section.is_look_up(self) -> Bool {
  claim result == is_look_up(self)

  @notation is none
}
