// The ticked sections that are in a circle. Each teaches the student as soon as she has learned
// what it waits for.
import bitset { BitSet }
import ./catalog { IdeaId, SectionId }
import ./study { add_all, has_all }

pub data Tick { section: SectionId, awaits: List<IdeaId>, teaches: List<IdeaId> }
  where awaits.size > 0

pub type Waiting {
  pub readonly ticks: List<Tick> = [],
  waiters: Map<IdeaId, List<Size>> = Map(),   // the positions of the ticks that wait for an idea
  teachers: Map<IdeaId, List<Size>> = Map(),  // and of those that teach it
}

pub fn Waiting.new(take ticks: List<Tick>) -> Waiting {
  var waiters = Map<IdeaId, List<Size>>(), teachers = Map<IdeaId, List<Size>>()
  for at, tick in ticks {
    for idea in tick.awaits { waiters.get_or_insert(idea, []).push(at) }
    for idea in tick.teaches { teachers.get_or_insert(idea, []).push(at) }
  }

  Waiting { ticks, waiters, teachers }
}

pub fn Waiting.awaits(self, idea: IdeaId) -> Bool { @waiters.has(idea) }

// No tick could add anything to these ideas.
pub spec fn Waiting.is_done(self, ideas: SpecSet<IdeaId>) -> Bool {
  every tick in @ticks {
    if every idea in tick.awaits { ideas.has(idea) } {
      every idea in tick.teaches { ideas.has(idea) }
    }
  }
}

// Adds the ideas, and whatever the ticks can teach her once she has them.
pub fn Waiting.teach(self, edit learned: BitSet, ideas: [IdeaId]) {
  if @ticks.is_empty() { return add_all(edit learned, ideas) }
  var pending = copy ideas
  while pending.pop() is some(idea) {
    if not learned.add(idea) { continue }
    waiters = @waiters.get(idea) else continue
    for at in waiters {
      if has_all(learned, @ticks[at].awaits) { pending.extend(@ticks[at].teaches) }
    }
  }
}

// Adds the ideas, and whatever a tick that teaches one is waiting for, apart from what she knows.
pub fn Waiting.want(self, edit wanted: BitSet, ideas: [IdeaId], known: BitSet) {
  var pending = copy ideas
  while pending.pop() is some(idea) {
    if known.has(idea) or not wanted.add(idea) { continue }
    teachers = @teachers.get(idea) else continue
    for at in teachers { pending.extend(@ticks[at].awaits) }
  }
}
