// The catalog as the searches see it: only what could help, indexed by idea.
import bitset { BitSet }
import ./arrange { arrange }
import ./budget { Budget, Scale }
import ./catalog { Catalog, SwitchCost }
import ./idea_sets { IdeaId, add_all }
import ./index { Lessons, find_depths, readable_teachers, work_back }
import ./last_resort { still_needed, unavoidable_among }
import ./route { can_skip, open_goals }
import ./sections { SectionId }

pub data Task {
  catalog: read Catalog,
  switch_cost: SwitchCost,
  known: BitSet,
  goals: List<IdeaId>,
  useful: List<SectionId>,  // those that can be read, and could lead to a goal
  // The waiting ticks that could lead to a goal. In the lists below, each is a useful section that
  // needs just what it waits for.
  waiting_ticks: List<SectionId>,
  needs: List<List<IdeaId>>,  // for each section, what it assumes that she doesn't know
  teaches: List<List<IdeaId>>,  // for each section
  teachers: List<List<SectionId>>,  // for each idea, the useful sections that could introduce it
  users: List<List<SectionId>>,  // for each idea, the useful sections that need it
  depths: List<Int>,  // for each idea, how many sections deep it lies, by the shallowest way
  scale: Scale,  // what work is charged by
  unavoidable_look_ups: List<SectionId> = [],  // those that every route has
  optional_look_ups: List<SectionId> = [],  // the other useful ones
}

pub fn Task.new(catalog: Catalog, switch_cost: SwitchCost) -> Task {
  everything = List.filled_by(catalog.sections.size, id => Size(id))
  whole = task_offering(catalog, switch_cost, open_goals(catalog), everything)
  if not catalog.sections.any(section => section.is_look_up()) { return whole }

  // It takes a task to tell which look-ups could be a last resort. The task is then made again
  // without the others, so that neither they, nor the sections that only they lead to, are searched
  // or charged for.
  var uncharged = Budget(0)
  unavoidable = unavoidable_among(whole, whole.look_ups_in(whole.useful), [], edit uncharged)
  optional = still_needed(whole, unavoidable, _ => true, edit uncharged)
  offered = everything.filter(id => {
    not whole.is_look_up(id) or optional.has(id) or unavoidable.has(id)
  })

  Task {
    ..task_offering(catalog, switch_cost, whole.goals, offered),
    unavoidable_look_ups: unavoidable,
    optional_look_ups: optional.list(),
  }
}

// The task of reaching the goals by these sections, with the help of her waiting ticks.
fn task_offering(
  catalog: Catalog,
  switch_cost: SwitchCost,
  goals: [IdeaId],
  offered: [SectionId],
) -> Task {
  known = BitSet.of(catalog.known)
  lessons = Lessons(catalog, known)
  index = work_back(goals, lessons, readable_teachers(catalog, lessons, offered))
  depths = find_depths(index, lessons)
  Task {
    catalog,
    switch_cost,
    known,
    goals,
    useful: index.useful.filter(id => not catalog.sections[id].is_ticked),
    waiting_ticks: index.useful.filter(id => catalog.sections[id].is_ticked),
    needs: lessons.needs,
    teaches: lessons.teaches,
    teachers: index.teachers,
    users: index.users,
    depths,
    scale: Scale { sections: offered.size, ideas: catalog.ideas.size },
  }
}

// A reading list that keeps the rules. It costs its pages, plus `switch_cost` for each change.
pub data Route { order: List<SectionId>, cost: Int }

pub fn Task.pages(self, sections: [SectionId]) -> Int {
  sections.sum(id => Int(@catalog.sections[id].pages))
}

pub fn Task.is_look_up(self, id: SectionId) -> Bool { @catalog.sections[id].is_look_up() }

pub fn Task.look_ups_in(self, sections: [SectionId]) -> List<SectionId> {
  sections.filter(id => @is_look_up(id))
}

// Makes a route from some sections that are enough to reach the goals. Each look-up among them has
// to be a last resort.
pub fn Task.route_from(
  self,
  take sections: List<SectionId>,
  width: Size,
  edit budget: Budget,
) -> Route {
  needed = @trim(sections, edit budget)
  arrangement = arrange(@catalog, needed, @known, width, edit budget)
  cost = @pages(needed) + @switch_cost * max(arrangement.stints - 1, 0)
  Route { order: arrangement.order, cost }
}

// Drops sections until each one that's left is needed for the goals, trying the last ones first.
pub fn Task.trim(self, take sections: List<SectionId>, edit budget: Budget) -> List<SectionId> {
  var teacher_counts = List.filled(@catalog.ideas.size, 0)
  for id in sections + @waiting_ticks {
    for idea in @teaches[id] { teacher_counts[idea] += 1 }
  }

  // The only teacher of a required idea has to stay, which spares most sections the slow test.
  var required = BitSet.of(@goals)
  for at in reverse 0..sections.size {
    section = @catalog.sections[sections[at]]
    if section.is_look_up() { continue }
    if not section.teaches.any(idea => required.has(idea) and teacher_counts[idea] == 1) {
      budget.charge_skip_test(sections.size, @catalog.waiting.ticks.size)
      if can_skip(@catalog, @goals, sections, at) {
        for idea in section.teaches { teacher_counts[idea] -= 1 }
        _ = sections.remove(at)
        continue
      }
    }

    add_all(edit required, @needs[sections[at]])
  }

  sections
}
