// What the student has written down: her books, what she knows and what she wants to reach.
import ./waiting { Waiting }

// Each of these is a position in one of a Catalog's lists.
pub type IdeaId = Size
pub type SectionId = Size
pub type NotationId = Size

// No printed section comes near this, and it keeps every total far from overflow.
pub const max_pages = 100_000

pub type Pages = Int where 1 <= it <= max_pages

// What one change of notation costs her, in pages.
pub type SwitchCost = Int where 0 <= it <= max_pages

// A part of a book, or a look-up that she allows. Either can be a step of her list.
pub data Section {
  book: Text,
  title: Text,
  notation: NotationId?,  // none for a look-up
  pages: Pages,
  assumes: List<IdeaId>,
  teaches: List<IdeaId>,
  is_ticked: Bool = false,  // she has read it already
}

pub fn Section.is_look_up(self) -> Bool { @notation is none }

// One way that a name is written, made safe to print, and the line where it first appears.
pub data Spelling { text: Text, line: Int }

// Names are spelled as they first were in the file. No list of ideas has the same one twice.
pub data Catalog {
  ideas: List<Text>,
  notations: List<Text>,
  sections: List<Section>,
  known: List<IdeaId>,
  goals: List<IdeaId>,
  spellings: List<List<Spelling>> = [],  // for each idea of a file, in the file's order
  waiting: Waiting = Waiting([]),  // once her ticks are counted, those that haven't taught her yet
}
