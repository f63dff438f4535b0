// What the student has written down: her books, what she knows and what she wants to reach.
import bitset { BitSet }
import ./idea_sets { IdeaId }
import ./sections { Section, max_pages }
import ./waiting { Waiting }

// What one change of notation costs her, in pages.
pub type SwitchCost = Int where 0 <= it <= max_pages

// One way that a name is written, made safe to print, and the line where it first appears.
pub data Spelling { text: Text, line: Int }

// Names are spelled as they first were in the file. No list of ideas has the same one twice.
pub data Catalog {
  ideas: List<Text>,
  notations: List<Text>,
  sections: List<Section>,
  known: List<IdeaId>,
  goals: List<IdeaId>,
  spellings: List<List<Spelling>> = [],  // for each idea of a file, in the file's order
  waiting: Waiting = Waiting([]),  // once her ticks are counted, those that haven't taught her yet
}

// She learns these ideas, and then whatever her waiting ticks can teach her.
pub fn Catalog.learn(self, edit learned: BitSet, ideas: [IdeaId]) {
  @waiting.add_with_taught(edit learned, ideas)
}
