// Finds the ideas that no reading can reach, and what stands in the way of each.
import bitset { BitSet }
import graph
import ./catalog { Catalog, IdeaId, SectionId }
import ./study { is_learned, is_readable, study }

// A section that would teach an idea, and those of its assumptions that are out of reach too.
pub data Obstacle { section: SectionId, missing: List<IdeaId> }

// An idea with no obstacles is one that no section teaches.
pub data Gap { idea: IdeaId, obstacles: List<Obstacle>, is_circular: Bool }

pub spec fn is_reachable(catalog: Catalog, idea: Int) -> Bool {
  any order: List<SectionId> {
    is_readable(catalog, order) and is_learned(catalog, order, idea)
  }
}

pub fn reachable_ideas(catalog: Catalog) -> BitSet {
  claim every idea: IdeaId { result.has(idea) == is_reachable(catalog, idea) }

  everything = List.filled_by(catalog.sections.size, id => Size(id))
  prove every id in 0..catalog.sections.size { everything[id] == id and everything.has(id) }
  study(catalog, everything).learned
}

pub fn find_gaps(catalog: Catalog) -> List<Gap> {
  claim every gap in result { not is_reachable(catalog, gap.idea) }
  claim every idea in 0..catalog.ideas.size {
    is_reachable(catalog, idea) or any gap in result { gap.idea == idea }
  }

  reachable = reachable_ideas(catalog)
  obstacles = obstacles_by_idea(catalog, reachable)
  rests_on = graph.Graph.of(obstacles, (edges, in_the_way) => {
    for obstacle in in_the_way {
      for idea in obstacle.missing { edges.add(idea) }
    }
  })

  components = rests_on.strongly_connected_components()

  var gaps = List<Gap>()
  for idea in 0..catalog.ideas.size {
    if not reachable.has(idea) {
      is_circular = rests_on.is_on_cycle(components, idea)
      gaps.push(Gap { idea, obstacles: obstacles[idea], is_circular })
    }
  }

  gaps
}

fn obstacles_by_idea(catalog: Catalog, reachable: BitSet) -> List<List<Obstacle>> {
  var obstacles = List.filled(catalog.ideas.size, List<Obstacle>())
  for id, section in catalog.sections {
    missing = section.assumes.filter(idea => not reachable.has(idea))
    for idea in section.teaches {
      if not reachable.has(idea) { obstacles[idea].push(Obstacle { section: id, missing }) }
    }
  }

  obstacles
}
