// The ticked sections that are in a circle. Each teaches the student as soon as she has learned
// what it waits for.
import bitset { BitSet }
import ./idea_sets { IdeaId, add_all, has_all, includes, is_within, members }
import ./sections { SectionId }

// Unlike its section, it has only the ideas that it waits for, and those that it would teach.
pub data WaitingTick { section: SectionId, awaits: List<IdeaId>, teaches: List<IdeaId> }
  where awaits.size > 0

pub type Waiting {
  pub readonly ticks: List<WaitingTick>,
  waiters: Map<IdeaId, List<Size>>,   // the positions of the ticks that wait for an idea
  teachers: Map<IdeaId, List<Size>>,  // and of those that teach it
}
  claim every at, tick in @ticks {
    every idea in tick.awaits { @waiters.get(idea) is some(found) and found.has(at) }
  }

  claim every idea, found in @waiters {
    found.size > 0 and every at in found { at < @ticks.size and @ticks[at].awaits.has(idea) }
  }

  claim every idea, found in @teachers {
    every at in found { at < @ticks.size and @ticks[at].teaches.has(idea) }
  }

pub fn Waiting.new(take ticks: List<WaitingTick>) -> Waiting {
  claim result.ticks == old ticks

  var waiters = Map<IdeaId, List<Size>>(), teachers = Map<IdeaId, List<Size>>()
  for at, tick in ticks {
    for idea in tick.awaits { waiters.get_or_insert(idea, []).push(at) }
    for idea in tick.teaches { teachers.get_or_insert(idea, []).push(at) }
  }

  Waiting { ticks, waiters, teachers }
}

pub fn Waiting.awaits(self, idea: IdeaId) -> Bool {
  claim result == any tick in @ticks { tick.awaits.has(idea) }

  @waiters.has(idea)
}

// No tick could add anything to these ideas.
pub spec fn is_closed(ticks: [WaitingTick], ideas: SpecSet<Int>) -> Bool {
  every tick in ticks {
    if includes(ideas, tick.awaits) { includes(ideas, tick.teaches) }
  }
}

// Adds the ideas, and whatever the ticks can teach her once she has them.
pub fn Waiting.add_with_taught(self, edit learned: BitSet, ideas: [IdeaId]) {
  claim every idea: IdeaId {
    if (old learned).has(idea) or ideas.has(idea) { learned.has(idea) }
  }

  claim if is_closed(@ticks, members(old learned)) { is_closed(@ticks, members(learned)) }

  // It adds only what a tick teaches, and nothing that could be left out.
  claim every idea: IdeaId {
    if learned.has(idea) {
      (old learned).has(idea) or ideas.has(idea) or any tick in @ticks { tick.teaches.has(idea) }
    }
  }

  claim every other: SpecSet<Int> {
    if is_closed(@ticks, other) and is_within(old learned, other) and includes(other, ideas) {
      is_within(learned, other)
    }
  }

  if @ticks.is_empty() { return add_all(edit learned, ideas) }
  var pending = copy ideas
  while pending.pop() is some(idea) {
    invariant every given: IdeaId {
      (if (old learned).has(given) { learned.has(given) })
        and if ideas.has(given) { learned.has(given) or pending.has(given) }
    }

    invariant every other: IdeaId {
      if learned.has(other) or pending.has(other) {
        (old learned).has(other)
          or ideas.has(other)
          or any tick in @ticks { tick.teaches.has(other) }
      }
    }

    invariant if is_closed(@ticks, members(old learned)) {
      every tick in @ticks { is_served(tick, learned, pending) }
    }

    invariant every other: SpecSet<Int> {
      if is_closed(@ticks, other) and is_within(old learned, other) and includes(other, ideas) {
        is_within(learned, other) and includes(other, pending)
      }
    }

    if not learned.add(idea) { continue }
    waiters = @waiters.get(idea) else continue
    for done, at in waiters {
      invariant every given in ideas { learned.has(given) or pending.has(given) }
      invariant every other in pending {
        (old learned).has(other)
          or ideas.has(other)
          or any tick in @ticks { tick.teaches.has(other) }
      }

      invariant if is_closed(@ticks, members(old learned)) {
        every position, tick in @ticks {
          is_served(tick, learned, pending) or waiters[done..].has(position)
        }
      }

      invariant every other: SpecSet<Int> {
        if is_closed(@ticks, other) and is_within(old learned, other) and includes(other, ideas) {
          includes(other, pending)
        }
      }

      if has_all(learned, @ticks[at].awaits) { pending.extend(@ticks[at].teaches) }
    }
  }
}

// If she has all that the tick waits for, each of its ideas is learned or about to be.
spec fn is_served(tick: WaitingTick, learned: BitSet, pending: [IdeaId]) -> Bool {
  if every idea in tick.awaits { learned.has(idea) } {
    every idea in tick.teaches { learned.has(idea) or pending.has(idea) }
  }
}

// These include what a tick waits for, if they include something new that it teaches.
pub spec fn has_backgrounds(
  ticks: [WaitingTick],
  ideas: SpecSet<Int>,
  known: SpecSet<Int>,
) -> Bool {
  every tick in ticks {
    if any idea in tick.teaches { ideas.has(idea) and not known.has(idea) } {
      includes(ideas, tick.awaits)
    }
  }
}

// Adds the ideas, and whatever a tick that teaches one is waiting for, apart from what she knows.
pub fn Waiting.add_with_awaited(self, edit wanted: BitSet, ideas: [IdeaId], known: BitSet) {
  claim every idea: IdeaId {
    if wanted.has(idea) { (old wanted).has(idea) or not known.has(idea) }
  }

  claim every other: SpecSet<Int> {
    if has_backgrounds(@ticks, other, members(known))
        and is_within(old wanted, other)
        and includes(other, ideas) {
      is_within(wanted, other)
    }
  }

  var pending = copy ideas
  while pending.pop() is some(idea) {
    invariant every other: SpecSet<Int> {
      if has_backgrounds(@ticks, other, members(known))
          and is_within(old wanted, other)
          and includes(other, ideas) {
        is_within(wanted, other) and includes(other, pending)
      }
    }

    if known.has(idea) or not wanted.add(idea) { continue }
    teachers = @teachers.get(idea) else continue
    for at in teachers {
      invariant every other: SpecSet<Int> {
        if has_backgrounds(@ticks, other, members(known))
            and is_within(old wanted, other)
            and includes(other, ideas) {
          includes(other, pending)
        }
      }

      pending.extend(@ticks[at].awaits)
    }
  }
}
