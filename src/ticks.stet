// What the student has learned from the sections that she has ticked off.
//
// A tick counts even if she has skipped some of what its section assumes. But a circle teaches
// nothing, so a tick has to wait for the assumptions that lead back to its own section.
import bitset { BitSet }
import graph
import ./catalog { Progress, WrittenCatalog }
import ./idea_sets { IdeaId, includes, is_within, members }
import ./sections { Section }
import ./waiting { Waiting, WaitingTick, is_closed }

// These include her known: lines, and what each ticked section teaches if they include all its
// circular assumptions.
spec fn heeds_ticks(
  written: WrittenCatalog,
  circular: [List<IdeaId>],
  ideas: SpecSet<Int>,
) -> Bool {
  includes(ideas, written.listed_as_known) and every id, section in written.sections {
    if section.is_ticked and id < circular.size and includes(ideas, circular[id]) {
      every idea in section.teaches { ideas.has(idea) or section.assumes.has(idea) }
    }
  }
}

// Finds all that she knows before the list starts, and the ticks that wait.
pub fn count_ticks(written: WrittenCatalog) -> Progress uses nothing {
  claim every idea in written.listed_as_known { result.known.has(idea) }

  // She gains only what a ticked section teaches, and all of that if she knows what it assumes.
  claim every idea in result.known {
    written.listed_as_known.has(idea) or any section in written.sections {
      section.is_ticked and section.teaches.has(idea) and not section.assumes.has(idea)
    }
  }

  claim every section in written.sections {
    if section.is_ticked and (every idea in section.assumes { result.known.has(idea) }) {
      every idea in section.teaches { result.known.has(idea) }
    }
  }

  // Together, what she knows and the ticks that wait say just what her file does.
  claim every ideas: SpecSet<Int> {
    (includes(ideas, result.known) and is_closed(result.waiting.ticks, ideas))
      == heeds_ticks(written, circular_assumptions(written), ideas)
  }

  // A tick that has anything left to teach her is among those that wait.
  claim every id, section in written.sections {
    if section.is_ticked {
      every idea in section.teaches {
        result.known.has(idea)
          or section.assumes.has(idea)
          or any tick in result.waiting.ticks { tick.section == id }
      }
    }
  }

  // Each of those has something new, and waits for just its circular assumptions that she lacks.
  claim every tick in result.waiting.ticks {
    is_waiting(written, circular_assumptions(written), result.known, tick)
  }

  circular = circular_assumptions(written)
  var given = copy written.listed_as_known, in_circles = List<WaitingTick>()
  for id, section in written.sections {
    invariant every idea: IdeaId {
      given.has(idea)
        == (written.listed_as_known.has(idea) or any done in 0..id {
          written.sections[done].is_ticked
            and circular[done].size == 0
            and explains(written.sections[done], idea)
        })
    }

    invariant every tick in in_circles { stands_for(written, circular, tick) }
    invariant every done in 0..id {
      if written.sections[done].is_ticked and circular[done].size > 0 {
        any tick in in_circles { tick.section == done }
      }
    }

    if not section.is_ticked { continue }
    if circular[id].is_empty() {
      given.append(explained_by(section))
    } else {
      in_circles.push(WaitingTick {
        section: id,
        awaits: circular[id],
        teaches: explained_by(section),
      })
    }
  }

  var known = BitSet.new()
  prove every tick in in_circles { not members(known).has(tick.awaits[0]) }
  Waiting(in_circles).add_with_taught(edit known, given)
  waiting = still_waiting(in_circles, known)
  prove every ideas: SpecSet<Int> {
    heeds_ticks(written, circular, ideas)
      == (includes(ideas, given) and is_closed(in_circles, ideas))
  }

  prove every id, section in written.sections {
    if section.is_ticked {
      every idea in section.teaches {
        known.has(idea) or section.assumes.has(idea) or any tick in waiting { tick.section == id }
      }
    }
  }

  prove heeds_ticks(written, circular, members(known))
  Progress { known: known.list(), waiting: Waiting(waiting) }
}

spec fn is_waiting(
  written: WrittenCatalog,
  circular: [List<IdeaId>],
  known: [IdeaId],
  tick: WaitingTick,
) -> Bool {
  tick.section < written.sections.size
    and tick.section < circular.size
    and written.sections[tick.section].is_ticked
    and tick.teaches.size > 0
    and (every idea in tick.teaches {
      explains(written.sections[tick.section], idea) and not known.has(idea)
    })
    and every idea: IdeaId {
      tick.awaits.has(idea) == (circular[tick.section].has(idea) and not known.has(idea))
    }
}

spec fn stands_for(written: WrittenCatalog, circular: [List<IdeaId>], tick: WaitingTick) -> Bool {
  tick.section < written.sections.size
    and tick.section < circular.size
    and written.sections[tick.section].is_ticked
    and tick.awaits == circular[tick.section]
    and every idea: IdeaId {
      tick.teaches.has(idea) == explains(written.sections[tick.section], idea)
    }
}

// What's left of the ticks, which have taught her all that they can so far.
fn still_waiting(ticks: [WaitingTick], known: BitSet) -> List<WaitingTick> {
  proved require is_closed(ticks, members(known))
  claim every tick in ticks {
    (every idea in tick.teaches { known.has(idea) })
      or any left in result { left.section == tick.section }
  }

  claim every left in result {
    any tick in ticks { is_left_of(tick, known, left) }
  }

  claim every ideas: SpecSet<Int> {
    if is_within(known, ideas) { is_closed(result, ideas) == is_closed(ticks, ideas) }
  }

  var waiting = List<WaitingTick>()
  for at, tick in ticks {
    invariant every ideas: SpecSet<Int> {
      if is_within(known, ideas) { is_closed(waiting, ideas) == is_closed(ticks[..at], ideas) }
    }

    awaits = tick.awaits.filter(idea => not known.has(idea))
    teaches = tick.teaches.filter(idea => not known.has(idea))
    if not teaches.is_empty() {
      waiting.push(WaitingTick { section: tick.section, awaits, teaches })
    }
  }

  waiting
}

spec fn is_left_of(tick: WaitingTick, known: BitSet, left: WaitingTick) -> Bool {
  left.section == tick.section
    and left.teaches.size > 0
    and (every idea in left.teaches { tick.teaches.has(idea) and not known.has(idea) })
    and every idea: IdeaId {
      left.awaits.has(idea) == (tick.awaits.has(idea) and not known.has(idea))
    }
}

// A section that assumes an idea doesn't count as teaching it.
spec fn explains(section: Section, idea: IdeaId) -> Bool {
  section.teaches.has(idea) and not section.assumes.has(idea)
}

fn explained_by(section: Section) -> List<IdeaId> {
  claim every idea: IdeaId { result.has(idea) == explains(section, idea) }

  section.teaches.filter(idea => not section.assumes.has(idea))
}

// For each section, those of its assumptions that lead back to it. Only her known: lines stop the
// way back. If ticks or look-ups had a say, following the list could change what's circular.
fn circular_assumptions(written: WrittenCatalog) -> List<List<IdeaId>> {
  claim result.size == written.sections.size
  claim every id, ideas in result {
    every idea in ideas { written.sections[id].assumes.has(idea) }
  }

  known = BitSet.of(written.listed_as_known)

  // The nodes are the ideas, and then the sections.
  first_section = written.ideas.size
  var rests_on = List.filled(first_section, List<Int>())
  for id, section in written.sections {
    rests_on.push(section.assumes.map(idea => Int(idea)))
    for idea in explained_by(section) {
      if not known.has(idea) { rests_on[idea].push(first_section + id) }
    }
  }

  labels = graph.Graph.of_lists(rests_on).strongly_connected_components().labels
  List.filled_by(written.sections.size, id => {
    written.sections[id].assumes.filter(idea => labels[idea] == labels[first_section + id])
  })
}
