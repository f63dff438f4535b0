// Keeps the searches to look-ups that are a last resort: without any one of a route's look-ups, the
// others and all the books miss a goal.
import bitset { BitSet }
import ./budget { Budget }
import ./idea_sets { has_all }
import ./sections { SectionId }
import ./task { Task }

// What these look-ups, her ticks and all the useful sections of the books can teach her.
fn reach(task: Task, look_ups: [SectionId], edit budget: Budget) -> BitSet {
  var learned = copy task.known, missing = task.needs.map(needs => needs.size)
  var ready = task.useful.filter(id => missing[id] == 0 and not task.is_look_up(id)) + look_ups

  // Unlike the task's Scale, this counts the look-ups that were ruled out. A search only comes here
  // if it has a choice of look-ups, so an option that isn't needed still changes nothing.
  budget.charge_looks(missing.size)
  while ready.pop() is some(id) {
    for idea in task.teaches[id] {
      if not learned.add(idea) { continue }
      budget.charge_visit(task.users[idea].size)
      for user in task.users[idea] {
        missing[user] -= 1
        if missing[user] == 0 { ready.push(user) }
      }
    }
  }

  learned
}

fn are_enough(task: Task, look_ups: [SectionId], edit budget: Budget) -> Bool {
  has_all(reach(task, look_ups, edit budget), task.goals)
}

// The suspects that every route has to look up. `others` are the rest of the task's look-ups.
// Halving clears many suspects at once.
pub fn unavoidable_among(
  task: Task,
  suspects: [SectionId],
  others: [SectionId],
  edit budget: Budget,
) -> List<SectionId> {
  if are_enough(task, others, edit budget) { return [] }
  if suspects.size <= 1 { return suspects }
  first = suspects[..suspects.size / 2]
  second = suspects[suspects.size / 2..]
  unavoidable_among(task, first, others + second, edit budget)
    + unavoidable_among(task, second, others + first, edit budget)
}

// Drops look-ups until each is a last resort, trying the last ones first. They have to be enough,
// together with the unavoidable ones.
pub fn drop_needless(
  task: Task,
  take look_ups: List<SectionId>,
  edit budget: Budget,
) -> List<SectionId> {
  for at in reverse 0..look_ups.size {
    others = (copy task.unavoidable_look_ups) + look_ups[..at] + look_ups[at + 1..]
    if are_enough(task, others, edit budget) { _ = look_ups.remove(at) }
  }

  look_ups
}

// The look-ups that could be a last resort in a route that also has those in `taken`. A last resort
// leads to a goal through the route's sections, by ideas that are all out of reach without it.
pub fn still_needed(
  task: Task,
  taken: [SectionId],
  may_read: fn(SectionId) -> Bool,
  edit budget: Budget,
) -> BitSet {
  var seen = reach(task, taken, edit budget), found = BitSet.new()
  var pending = task.goals.filter(goal => seen.add(goal))
  while pending.pop() is some(idea) {
    for id in task.teachers[idea] {
      budget.charge_visit(task.needs[id].size)
      if not may_read(id) { continue }
      if task.is_look_up(id) { found.add(id) }
      for need in task.needs[id] {
        if seen.add(need) { pending.push(need) }
      }
    }
  }

  found
}
