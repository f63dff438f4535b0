// Works out which sections could lead to the goals, and indexes them by idea.
import bitset { BitSet }
import ./catalog { Catalog }
import ./idea_sets { IdeaId, has_all }
import ./sections { SectionId }
import ./study { study }

// For each section, what it needs that she doesn't know, and what it teaches.
pub data Lessons { needs: List<List<IdeaId>>, teaches: List<List<IdeaId>> }

// A waiting tick is a lesson too, which needs just what it waits for.
pub fn Lessons.new(catalog: Catalog, known: BitSet) -> Lessons {
  ticks = catalog.waiting.ticks
  var tick_positions: List<Size?> = List.filled(catalog.sections.size, none)
  for at, tick in ticks { tick_positions[tick.section] = at }

  var lessons = Lessons { needs: [], teaches: [] }
  for id, section in catalog.sections {
    if tick_positions[id] is some(at) {
      lessons.needs.push(ticks[at].awaits)
      lessons.teaches.push(ticks[at].teaches)
    } else {
      lessons.needs.push(section.assumes.filter(idea => not known.has(idea)))
      lessons.teaches.push(section.teaches)
    }
  }

  lessons
}

// For each idea, the offered sections and waiting ticks that could introduce it. The ticks come
// last, so an idea whose first teacher is a tick has no other kind.
pub fn readable_teachers(
  catalog: Catalog,
  lessons: Lessons,
  offered: [SectionId],
) -> List<List<SectionId>> {
  reachable = study(catalog, offered).learned
  unticked = offered.filter(id => not catalog.sections[id].is_ticked)
  var teachers = List.filled(catalog.ideas.size, List<SectionId>())
  for id in unticked + catalog.waiting.ticks.map(tick => tick.section) {
    if not has_all(reachable, lessons.needs[id]) { continue }
    for idea in lessons.teaches[id] {
      if not catalog.sections[id].assumes.has(idea) { teachers[idea].push(id) }
    }
  }

  teachers
}

// The lessons that could lead to a goal, and for each idea, those of them that teach it or need it.
pub data Index {
  useful: List<SectionId>,
  teachers: List<List<SectionId>>,
  users: List<List<SectionId>>,
}

// Goes from each goal to its readable teachers, then to what they need, and so on.
pub fn work_back(goals: [IdeaId], lessons: Lessons, readable: [List<SectionId>]) -> Index {
  var teachers = List.filled(readable.size, List<SectionId>()), users = copy teachers
  var useful = BitSet.new(), wanted = BitSet.of(goals), pending = copy goals
  while pending.pop() is some(idea) {
    teachers[idea] = readable[idea]
    for id in teachers[idea] {
      if not useful.add(id) { continue }
      for need in lessons.needs[id] {
        users[need].push(id)
        if wanted.add(need) { pending.push(need) }
      }
    }
  }

  Index { useful: useful.list(), teachers, users }
}

// Every idea that a useful lesson teaches has a depth of at least 1.
pub fn find_depths(index: Index, lessons: Lessons) -> List<Int> {
  var depths = List.filled(index.users.size, 0), missing = lessons.needs.map(ideas => ideas.size)
  var ready = index.useful.filter(id => missing[id] == 0), depth = 0
  while not ready.is_empty() {
    depth += 1
    for id in replace(edit ready, []) {
      for idea in lessons.teaches[id] {
        if depths[idea] > 0 { continue }
        depths[idea] = depth
        for user in index.users[idea] {
          missing[user] -= 1
          if missing[user] == 0 { ready.push(user) }
        }
      }
    }
  }

  depths
}
