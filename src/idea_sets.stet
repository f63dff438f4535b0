// Helpers for sets of ideas, for both the code and its claims.
import bitset { BitSet }

// A position in a catalog's list of ideas.
pub type IdeaId = Size

pub spec fn includes(set: SpecSet<Int>, ideas: [IdeaId]) -> Bool {
  every idea in ideas { set.has(idea) }
}

pub spec fn is_within(ideas: BitSet, set: SpecSet<Int>) -> Bool {
  every idea: IdeaId {
    if ideas.has(idea) { set.has(idea) }
  }
}

// The same ideas, in the kind of set that a claim can range over.
pub spec fn members(ideas: BitSet) -> SpecSet<Int> {
  opaque

  claim every idea: IdeaId { result.has(idea) == ideas.has(idea) }

  SpecSet.of(range_list(0, Int.max_value()).filter(idea => ideas.has(idea)))
}

pub fn has_all(learned: BitSet, ideas: [IdeaId]) -> Bool { ideas.all(idea => learned.has(idea)) }

pub fn add_all(edit learned: BitSet, ideas: [IdeaId]) {
  claim every idea: IdeaId {
    learned.has(idea) == ((old learned).has(idea) or ideas.has(idea))
  }

  for idea in ideas { learned.add(idea) }
}
