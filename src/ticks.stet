// What the student has learned from the sections that she has ticked off.
//
// A tick counts even if she has skipped some of what its section assumes. But a circle teaches
// nothing, so a section that's in one has to wait until the circle is broken.
import bitset { BitSet }
import graph
import ./catalog { Catalog, IdeaId, Section, SectionId }
import ./gaps { reachable_ideas }
import ./look_ups { allow_untaught, book_sections }
import ./study { has_all, study }

// Adds what the ticked sections have taught her to what she knows.
pub fn count_ticks(take catalog: Catalog) -> Catalog uses nothing {
  claim result == Catalog { ..old catalog, known: result.known }
  claim every idea in (old catalog).known { result.known.has(idea) }

  // She gains only what a ticked section teaches, and all of that if she knows what it assumes.
  claim every idea in result.known {
    (old catalog).known.has(idea) or any section in result.sections {
      section.is_ticked and section.teaches.has(idea) and not section.assumes.has(idea)
    }
  }

  claim every section in result.sections {
    if section.is_ticked and (every idea in section.assumes { result.known.has(idea) }) {
      every idea in section.teaches { result.known.has(idea) }
    }
  }

  var known = BitSet.of(catalog.known)
  loop {
    invariant every idea: IdeaId { known.has(idea) == catalog.known.has(idea) }

    uncounted = uncounted_ticks(catalog, known)
    if uncounted.is_empty() { return catalog }

    // Circles are slow to find, so the plain cases go first.
    var due = uncounted.filter(id => has_all(known, catalog.sections[id].assumes))
    if due.is_empty() {
      awaited = awaited_ideas(catalog)
      due = uncounted.filter(id => awaited[id].is_empty())
      if due.is_empty() { return catalog }
    }

    for id in due {
      for idea in new_ideas(catalog.sections[id], known) {
        known.add(idea)
        catalog.known.push(idea)
      }
    }
  }
}

// She can't be sent back to a ticked section that's waiting, so a step that breaks its circle is
// credited with the ideas that would be out of reach otherwise. Look-ups are a last resort here
// too.
pub fn credit_ways_in(take catalog: Catalog) -> Catalog uses nothing {
  claim differs_in_teaching(old catalog, result)
  claim if every section in (old catalog).sections {
    if section.is_ticked {
      every idea in section.teaches { (old catalog).known.has(idea) or section.assumes.has(idea) }
    }
  } {
    result == old catalog
  }

  var reached = BitSet.of(catalog.known)
  waiting = uncounted_ticks(catalog, reached)
  if waiting.is_empty() { return catalog }
  awaited = awaited_ideas(catalog)
  everything = List.filled_by(catalog.sections.size, id => Size(id))
  for offered in [book_sections(catalog), everything] {
    loop {
      reading = study(catalog, offered)
      if reached.has_all(reading.learned) { break }
      for id in waiting {
        if not has_all(reading.learned, awaited[id]) { continue }
        ways_in = awaited[id].filter(idea => not reached.has(idea))
        if ways_in.is_empty() { continue }
        credit(
          edit catalog,
          reading.order,
          ways_in,
          new_ideas(catalog.sections[id], reading.learned),
        )
      }

      reached = reading.learned
    }
  }

  catalog
}

// Sections may teach more, and nothing else has changed.
spec fn differs_in_teaching(before: Catalog, after: Catalog) -> Bool {
  after == Catalog { ..before, sections: after.sections }
    and after.sections.size == before.sections.size
    and every id, section in before.sections {
      after.sections[id] == Section { ..section, teaches: after.sections[id].teaches }
        and every idea in section.teaches { after.sections[id].teaches.has(idea) }
    }
}

// Each of the steps that teaches one of `ways_in` now teaches the ideas too.
fn credit(edit catalog: Catalog, steps: [SectionId], ways_in: [IdeaId], ideas: [IdeaId]) {
  claim differs_in_teaching(old catalog, catalog)

  for id in steps {
    edit step = catalog.sections[id]
    if not step.teaches.any(idea => ways_in.has(idea)) { continue }
    for idea in ideas { step.teaches.push_unique(idea) }
  }
}

// It's ticked, and could still add to what she knows.
spec fn is_uncounted(section: Section, known: BitSet) -> Bool {
  section.is_ticked
    and any idea in section.teaches { not known.has(idea) and not section.assumes.has(idea) }
}

fn uncounted_ticks(catalog: Catalog, known: BitSet) -> List<SectionId> {
  claim every id in result {
    id < catalog.sections.size and is_uncounted(catalog.sections[id], known)
  }

  claim every id, section in catalog.sections {
    if is_uncounted(section, known) { result.has(id) }
  }

  var ids = List<SectionId>()
  for id, section in catalog.sections {
    if section.is_ticked and not new_ideas(section, known).is_empty() { ids.push(id) }
  }

  ids
}

// A section that assumes an idea doesn't count as teaching it.
fn new_ideas(section: Section, known: BitSet) -> List<IdeaId> {
  section.teaches.filter(idea => not known.has(idea) and not section.assumes.has(idea))
}

// For each section, those of its assumptions that rest on the section itself. An unknown idea rests
// on its ticked teachers, and on the unread ones too if it has no way in.
fn awaited_ideas(catalog: Catalog) -> List<List<IdeaId>> {
  known = BitSet.of(catalog.known)

  // An idea that nothing teaches is a gap and not a circle, whether or not she may look it up.
  has_way_in = reachable_ideas(allow_untaught(catalog, 1))

  // The nodes are the ideas, and then the sections.
  first_section = catalog.ideas.size
  var rests_on = List.filled(first_section, List<Int>())
  for id, section in catalog.sections {
    rests_on.push(section.assumes.map(idea => Int(idea)))
    for idea in new_ideas(section, known) {
      if section.is_ticked or not has_way_in.has(idea) { rests_on[idea].push(first_section + id) }
    }
  }

  labels = graph.Graph.of_lists(rests_on).strongly_connected_components().labels
  List.filled_by(catalog.sections.size, id => {
    catalog.sections[id].assumes.filter(idea => labels[idea] == labels[first_section + id])
  })
}
