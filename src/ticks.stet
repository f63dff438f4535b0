// What the student has learned from the sections that she has ticked off.
//
// A tick counts even if she has skipped some of what its section assumes. But a circle teaches
// nothing, so a tick has to wait for the assumptions that lead back to its own section.
import bitset { BitSet }
import graph
import ./catalog { Catalog, IdeaId, Section }
import ./waiting { Tick, Waiting }

// Adds what the ticked sections have taught her to what she knows, and finds those that wait.
pub fn count_ticks(take catalog: Catalog) -> Catalog uses nothing {
  claim result == Catalog { ..old catalog, known: result.known, waiting: result.waiting }
  claim every idea in (old catalog).known { result.known.has(idea) }

  // She gains only what a ticked section teaches, and all of that if she knows what it assumes.
  claim every idea in result.known {
    (old catalog).known.has(idea) or any section in result.sections {
      section.is_ticked and section.teaches.has(idea) and not section.assumes.has(idea)
    }
  }

  claim every section in result.sections {
    if section.is_ticked and (every idea in section.assumes { result.known.has(idea) }) {
      every idea in section.teaches { result.known.has(idea) }
    }
  }

  circular = circular_assumptions(catalog)
  var given = copy catalog.known, in_circles = List<Tick>()
  for id, section in catalog.sections {
    if not section.is_ticked { continue }
    if circular[id].is_empty() {
      given.append(explained_by(section))
    } else {
      in_circles.push(Tick { section: id, awaits: circular[id], teaches: explained_by(section) })
    }
  }

  var known = BitSet.new()
  Waiting(in_circles).teach(edit known, given)
  catalog.known = known.list()
  catalog.waiting = Waiting(in_circles.filter_map(tick => still_waiting(tick, known)))
  catalog
}

fn still_waiting(tick: Tick, known: BitSet) -> Tick? {
  awaits = tick.awaits.filter(idea => not known.has(idea))
  teaches = tick.teaches.filter(idea => not known.has(idea))
  if awaits.is_empty() or teaches.is_empty() { return none }
  Tick { section: tick.section, awaits, teaches }
}

// A section that assumes an idea doesn't count as teaching it.
fn explained_by(section: Section) -> List<IdeaId> {
  section.teaches.filter(idea => not section.assumes.has(idea))
}

// For each section, those of its assumptions that lead back to it. Only her known: lines stop the
// way back. If ticks or look-ups had a say, following the list could change what's circular.
fn circular_assumptions(written: Catalog) -> List<List<IdeaId>> {
  known = BitSet.of(written.known)

  // The nodes are the ideas, and then the sections.
  first_section = written.ideas.size
  var rests_on = List.filled(first_section, List<Int>())
  for id, section in written.sections {
    rests_on.push(section.assumes.map(idea => Int(idea)))
    for idea in explained_by(section) {
      if not known.has(idea) { rests_on[idea].push(first_section + id) }
    }
  }

  labels = graph.Graph.of_lists(rests_on).strongly_connected_components().labels
  List.filled_by(written.sections.size, id => {
    written.sections[id].assumes.filter(idea => labels[idea] == labels[first_section + id])
  })
}
