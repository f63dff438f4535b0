// The student's books, what she knows and what she wants to reach. A WrittenCatalog has just what
// her file says. Lists are planned from a Catalog, in which her ticks have been counted.
import bitset { BitSet }
import ./idea_sets { IdeaId }
import ./sections { Section, is_look_up, max_pages }
import ./waiting { Waiting }

// What one change of notation costs her, in pages.
pub type SwitchCost = Int where 0 <= it <= max_pages

// One way that a name is written, made safe to print, and the line where it first appears.
pub data Spelling { text: Text, line: Int }

// Names are spelled as they first were in the file. No list of ideas has the same one twice.
pub data WrittenCatalog {
  ideas: List<Text>,
  notations: List<Text>,
  sections: List<Section>,
  listed_as_known: List<IdeaId>,  // on her known: lines
  goals: List<IdeaId>,
  spellings: List<List<Spelling>> = [],  // for each idea, in the file's order
}

// How far she has got before the list starts.
pub data Progress {
  known: List<IdeaId>,  // from her known: lines, and from her ticks
  waiting: Waiting,     // the ticks that haven't taught her yet
}

// A WrittenCatalog, with her Progress in place of her known: lines.
pub data Catalog {
  ideas: List<Text>,
  notations: List<Text>,
  sections: List<Section>,
  goals: List<IdeaId>,
  known: List<IdeaId>,
  waiting: Waiting,
}

pub fn Catalog.new(take written: WrittenCatalog, take progress: Progress) -> Catalog {
  claim result.ideas == (old written).ideas and result.notations == (old written).notations
  claim result.sections == (old written).sections and result.goals == (old written).goals
  claim result.known == (old progress).known and result.waiting == (old progress).waiting

  Catalog {
    ideas: written.ideas,
    notations: written.notations,
    sections: written.sections,
    goals: written.goals,
    known: progress.known,
    waiting: progress.waiting,
  }
}

// She learns these ideas, and then whatever her waiting ticks can teach her.
pub fn Catalog.learn(self, edit learned: BitSet, ideas: [IdeaId]) {
  @waiting.add_with_taught(edit learned, ideas)
}

pub spec fn is_look_up_at(catalog: Catalog, id: Int) -> Bool {
  0 <= id < catalog.sections.size and is_look_up(catalog.sections[id])
}
