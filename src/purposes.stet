// Works out why each section is on the list.
import ./catalog { Catalog, IdeaId, SectionId }

// An idea that a step is the first to teach, and the positions of the later steps that assume it.
pub data Purpose { idea: IdeaId, is_goal: Bool, needed_by: List<Size> }

// Returns the purposes of each step. Ideas that a step only teaches in passing are left out.
pub fn find_purposes(catalog: Catalog, order: [SectionId]) -> List<List<Purpose>> {
  var assumed_by = List.filled(catalog.ideas.size, List<Size>())
  for at, id in order {
    for idea in catalog.sections[id].assumes { assumed_by[idea].push(at) }
  }

  goals = Set.of(catalog.goals)
  var learned = Set.of(catalog.known), purposes = List.filled(order.size, List<Purpose>())
  for at, id in order {
    for idea in catalog.sections[id].teaches {
      is_new = learned.add(idea)
      if is_new and (goals.has(idea) or not assumed_by[idea].is_empty()) {
        purposes[at].push(Purpose { idea, is_goal: goals.has(idea), needed_by: assumed_by[idea] })
      }
    }
  }

  purposes
}
