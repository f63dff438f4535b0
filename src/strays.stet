// A stray idea is one that no goal, and no section of a book, names. It's only on known: or look up
// lines, so it can't help the student or stand in her way.
import bitset { BitSet }
import ./catalog { Catalog, WrittenCatalog }
import ./idea_sets { IdeaId, add_all, has_all }
import ./sections { Section, SectionId, is_look_up }
import ./waiting { Waiting, WaitingTick }

// All the ideas but the stray ones.
fn named_ideas(goals: [IdeaId], sections: [Section]) -> BitSet {
  claim every idea: IdeaId {
    result.has(idea)
      == (goals.has(idea) or any section in sections {
        not is_look_up(section) and (section.assumes.has(idea) or section.teaches.has(idea))
      })
  }

  var named = BitSet.of(goals)
  for section in sections {
    if section.is_look_up() { continue }
    add_all(edit named, section.assumes)
    add_all(edit named, section.teaches)
  }

  named
}

pub fn strays_among(written: WrittenCatalog, ideas: [IdeaId]) -> List<IdeaId> {
  claim every idea: IdeaId {
    result.has(idea)
      == (ideas.has(idea) and not written.goals.has(idea) and every section in written.sections {
        is_look_up(section) or (not section.assumes.has(idea) and not section.teaches.has(idea))
      })
  }

  named = named_ideas(written.goals, written.sections)
  ideas.filter(idea => not named.has(idea))
}

// A catalog that's been numbered afresh, and the number that each of its sections had before.
pub data Excerpt { catalog: Catalog, sources: List<SectionId> }

// The catalog as if the file had no stray ideas, and so no look-ups for them.
pub fn without_strays(catalog: Catalog) -> Excerpt {
  named = named_ideas(catalog.goals, catalog.sections)
  var numbers = List.filled(catalog.ideas.size, IdeaId(0)), ideas = List<Text>()
  for idea in named.iter() {
    numbers[idea] = ideas.size
    ideas.push(catalog.ideas[idea])
  }

  var sections = List<Section>(), sources = List<SectionId>()
  for id, section in catalog.sections {
    if not has_all(named, section.teaches) { continue }
    sources.push(id)
    sections.push(Section {
      ..section,
      assumes: renumber(section.assumes, numbers),
      teaches: renumber(section.teaches, numbers),
    })
  }

  waiting = Waiting(catalog.waiting.ticks.map(tick => WaitingTick {
    section: sources.partition_point(id => id < tick.section),
    awaits: renumber(tick.awaits, numbers),
    teaches: renumber(tick.teaches, numbers),
  }))

  known = renumber(catalog.known.filter(idea => named.has(idea)), numbers)
  goals = renumber(catalog.goals, numbers)
  Excerpt {
    catalog: Catalog { ideas, notations: catalog.notations, sections, known, goals, waiting },
    sources,
  }
}

fn renumber(ideas: [IdeaId], numbers: [IdeaId]) -> List<IdeaId> { ideas.map(idea => numbers[idea]) }
