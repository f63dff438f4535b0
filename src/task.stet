// The catalog as the searches see it: only what could help, indexed by idea.
import bitset { BitSet }
import ./arrange { arrange }
import ./budget { Budget, Scale }
import ./catalog { Catalog, SwitchCost }
import ./idea_sets { IdeaId, add_all, has_all }
import ./last_resort { still_needed, unavoidable_among }
import ./route { can_skip, open_goals }
import ./sections { SectionId }
import ./study { study }

pub data Task {
  catalog: read Catalog,
  switch_cost: SwitchCost,
  known: BitSet,
  goals: List<IdeaId>,
  useful: List<SectionId>,  // those that can be read, and could lead to a goal
  // The waiting ticks that could lead to a goal. In the lists below, each is a useful section that
  // needs just what it waits for.
  waiting_ticks: List<SectionId>,
  needs: List<List<IdeaId>>,  // for each section, what it assumes that she doesn't know
  teaches: List<List<IdeaId>>,  // for each section
  teachers: List<List<SectionId>>,  // for each idea, the useful sections that could introduce it
  users: List<List<SectionId>>,  // for each idea, the useful sections that need it
  depths: List<Int>,  // for each idea, how many sections deep it lies, by the shallowest way
  scale: Scale,  // what work is charged by
  unavoidable_look_ups: List<SectionId> = [],  // those that every route has
  optional_look_ups: List<SectionId> = [],  // the other useful ones
}

pub fn Task.new(catalog: Catalog, switch_cost: SwitchCost) -> Task {
  goals = open_goals(catalog)
  everything = List.filled_by(catalog.sections.size, id => Size(id))
  whole = index(catalog, switch_cost, goals, everything)
  if not everything.any(id => whole.is_look_up(id)) { return whole }

  var uncharged = Budget(0)
  look_ups = whole.look_ups_in(whole.useful)
  unavoidable = unavoidable_among(whole, look_ups, [], edit uncharged)
  optional = still_needed(whole, unavoidable, _ => true, edit uncharged)
  offered = everything.filter(id => {
    not whole.is_look_up(id) or optional.has(id) or unavoidable.has(id)
  })

  Task {
    ..index(catalog, switch_cost, goals, offered),
    unavoidable_look_ups: unavoidable,
    optional_look_ups: optional.list(),
  }
}

fn index(catalog: Catalog, switch_cost: SwitchCost, goals: [IdeaId], offered: [SectionId]) -> Task {
  known = BitSet.of(catalog.known)
  var needs = catalog.sections.map(section => section.assumes.filter(idea => not known.has(idea)))
  var teaches = catalog.sections.map(section => section.teaches)
  for tick in catalog.waiting.ticks {
    needs[tick.section] = tick.awaits
    teaches[tick.section] = tick.teaches
  }

  reachable = study(catalog, offered).learned
  var readable_teachers = List.filled(catalog.ideas.size, List<SectionId>())
  unticked = offered.filter(id => not catalog.sections[id].is_ticked)
  for id in unticked + catalog.waiting.ticks.map(tick => tick.section) {
    if not has_all(reachable, needs[id]) { continue }
    for idea in teaches[id] {
      if not catalog.sections[id].assumes.has(idea) { readable_teachers[idea].push(id) }
    }
  }

  // Works back from the goals.
  var teachers = List.filled(catalog.ideas.size, List<SectionId>()), users = copy teachers
  var useful = BitSet.new(), wanted = BitSet.of(goals), pending = copy goals
  while pending.pop() is some(idea) {
    teachers[idea] = readable_teachers[idea]
    for id in teachers[idea] {
      if not useful.add(id) { continue }
      for need in needs[id] {
        users[need].push(id)
        if wanted.add(need) { pending.push(need) }
      }
    }
  }

  depths = find_depths(useful.list(), needs, teaches, users)
  Task {
    catalog,
    switch_cost,
    known,
    goals,
    useful: useful.list().filter(id => not catalog.sections[id].is_ticked),
    waiting_ticks: useful.list().filter(id => catalog.sections[id].is_ticked),
    needs,
    teaches,
    teachers,
    users,
    depths,
    scale: Scale { sections: offered.size, ideas: catalog.ideas.size },
  }
}

// Every idea that a useful section teaches has a depth of at least 1.
fn find_depths(
  useful: [SectionId],
  needs: [List<IdeaId>],
  teaches: [List<IdeaId>],
  users: [List<SectionId>],
) -> List<Int> {
  var depths = List.filled(users.size, 0), missing = needs.map(ideas => ideas.size)
  var ready = useful.filter(id => missing[id] == 0), depth = 0
  while not ready.is_empty() {
    depth += 1
    for id in replace(edit ready, []) {
      for idea in teaches[id] {
        if depths[idea] > 0 { continue }
        depths[idea] = depth
        for user in users[idea] {
          missing[user] -= 1
          if missing[user] == 0 { ready.push(user) }
        }
      }
    }
  }

  depths
}

// A reading list that keeps the rules. It costs its pages, plus `switch_cost` for each change.
pub data Route { order: List<SectionId>, cost: Int }

pub fn Task.pages(self, sections: [SectionId]) -> Int {
  sections.sum(id => Int(@catalog.sections[id].pages))
}

pub fn Task.is_look_up(self, id: SectionId) -> Bool { @catalog.sections[id].is_look_up() }

pub fn Task.look_ups_in(self, sections: [SectionId]) -> List<SectionId> {
  sections.filter(id => @is_look_up(id))
}

// Makes a route from some sections that are enough to reach the goals. Each look-up among them has
// to be a last resort.
pub fn Task.route_from(
  self,
  take sections: List<SectionId>,
  width: Size,
  edit budget: Budget,
) -> Route {
  needed = @trim(sections, edit budget)
  arrangement = arrange(@catalog, needed, @known, width, edit budget)
  cost = @pages(needed) + @switch_cost * max(arrangement.stints - 1, 0)
  Route { order: arrangement.order, cost }
}

// Drops sections until each one that's left is needed for the goals, trying the last ones first.
pub fn Task.trim(self, take sections: List<SectionId>, edit budget: Budget) -> List<SectionId> {
  var teacher_counts = List.filled(@catalog.ideas.size, 0)
  for id in sections + @waiting_ticks {
    for idea in @teaches[id] { teacher_counts[idea] += 1 }
  }

  // The only teacher of a required idea has to stay, which spares most sections the slow test.
  var required = BitSet.of(@goals)
  for at in reverse 0..sections.size {
    section = @catalog.sections[sections[at]]
    if section.is_look_up() { continue }
    if not section.teaches.any(idea => required.has(idea) and teacher_counts[idea] == 1) {
      budget.charge_skip_test(sections.size, @catalog.waiting.ticks.size)
      if can_skip(@catalog, @goals, sections, at) {
        for idea in section.teaches { teacher_counts[idea] -= 1 }
        _ = sections.remove(at)
        continue
      }
    }

    add_all(edit required, @needs[sections[at]])
  }

  sections
}
