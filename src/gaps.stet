// Finds the ideas that no reading can reach, and what stands in the way of each.
import bitset { BitSet }
import graph
import ./catalog { Catalog }
import ./idea_sets { IdeaId }
import ./sections { SectionId }
import ./study { is_learned, is_readable, study }

// A section that would teach an idea, and those of its assumptions that are out of reach too.
pub data Obstacle { section: SectionId, missing: List<IdeaId> }

// An idea with no obstacles is one that no section teaches.
pub data Gap { idea: IdeaId, obstacles: List<Obstacle>, is_circular: Bool }

pub spec fn is_reachable(catalog: Catalog, idea: Int) -> Bool {
  any order: List<SectionId> {
    is_readable(catalog, order) and is_learned(catalog, order, idea)
  }
}

pub fn reachable_ideas(catalog: Catalog) -> BitSet {
  claim every idea: IdeaId { result.has(idea) == is_reachable(catalog, idea) }

  everything = List.filled_by(catalog.sections.size, id => Size(id))
  prove every id in 0..catalog.sections.size { everything[id] == id and everything.has(id) }
  study(catalog, everything).learned
}

// These are all the sections that teach the idea, each with all that keeps her from reading it.
spec fn are_obstacles(catalog: Catalog, idea: Int, obstacles: [Obstacle]) -> Bool {
  (every obstacle in obstacles { is_obstacle(catalog, idea, obstacle) })
    and every id in 0..catalog.sections.size {
      if teaches(catalog, id, idea) {
        any obstacle in obstacles { obstacle.section == id }
      }
    }
}

spec fn teaches(catalog: Catalog, id: Int, idea: Int) -> Bool {
  0 <= id < catalog.sections.size and any taught in catalog.sections[id].teaches { taught == idea }
}

spec fn is_obstacle(catalog: Catalog, idea: Int, obstacle: Obstacle) -> Bool {
  teaches(catalog, obstacle.section, idea)
    and obstacle.missing == catalog.sections[obstacle.section].assumes.filter(
      assumed => not is_reachable(catalog, assumed)
    )
}

// These name every idea that's out of reach and no other, each with what stands in its way.
pub spec fn are_gaps(catalog: Catalog, gaps: [Gap]) -> Bool {
  (every gap in gaps {
    not is_reachable(catalog, gap.idea) and are_obstacles(catalog, gap.idea, gap.obstacles)
  })
    and every idea in 0..catalog.ideas.size {
      is_reachable(catalog, idea) or any gap in gaps { gap.idea == idea }
    }
}

pub fn find_gaps(catalog: Catalog) -> List<Gap> uses nothing {
  claim are_gaps(catalog, result)

  reachable = reachable_ideas(catalog)
  obstacles = obstacles_by_idea(catalog, reachable)
  rests_on = graph.Graph.of(obstacles, (edges, in_the_way) => {
    for obstacle in in_the_way {
      for idea in obstacle.missing { edges.add(idea) }
    }
  })

  components = rests_on.strongly_connected_components()

  var gaps = List<Gap>()
  for idea in 0..catalog.ideas.size {
    if not reachable.has(idea) {
      is_circular = rests_on.is_on_cycle(components, idea)
      gaps.push(Gap { idea, obstacles: obstacles[idea], is_circular })
    }
  }

  gaps
}

fn obstacles_by_idea(catalog: Catalog, reachable: BitSet) -> List<List<Obstacle>> {
  proved require every idea: IdeaId { reachable.has(idea) == is_reachable(catalog, idea) }
  claim every idea, found in result {
    if not reachable.has(idea) { are_obstacles(catalog, idea, found) }
  }

  var obstacles = List.filled(catalog.ideas.size, List<Obstacle>())
  for id, section in catalog.sections {
    invariant every idea, found in obstacles {
      (every obstacle in found { is_obstacle(catalog, idea, obstacle) }) and every other in 0..id {
        if teaches(catalog, other, idea) and not reachable.has(idea) {
          any obstacle in found { obstacle.section == other }
        }
      }
    }

    missing = section.assumes.filter(idea => not reachable.has(idea))
    prove missing == section.assumes.filter(assumed => not is_reachable(catalog, assumed))
    for done, idea in section.teaches {
      invariant every taught, found in obstacles {
        (every obstacle in found { is_obstacle(catalog, taught, obstacle) })
          and (every other in 0..id {
            if teaches(catalog, other, taught) and not reachable.has(taught) {
              any obstacle in found { obstacle.section == other }
            }
          })
          and if section.teaches[..done].has(taught) and not reachable.has(taught) {
            any obstacle in found { obstacle.section == id }
          }
      }

      if not reachable.has(idea) { obstacles[idea].push(Obstacle { section: id, missing }) }
    }
  }

  obstacles
}
