// Looks for the cheapest route by branch and bound, deciding on sections from the goals backward.
import bitset { BitSet }
import ./bound { Bound, Decision, chosen_sections, find_bound, wanted_ideas }
import ./budget { Budget }
import ./idea_sets { IdeaId }
import ./last_resort { still_needed }
import ./task { Route, Task }

// No route costs less than `floor`.
pub data Outcome { best: Route, floor: Int }

pub fn Outcome.is_settled(self) -> Bool { @floor == @best.cost }

// No route that keeps to these decisions costs less than `floor`.
type Branch { floor: Int, decisions: List<Decision> }

fn is_lower(a: Branch, b: Branch) -> Bool { a.floor < b.floor }

// A search that can be stopped and taken up again. Its cost only falls, and its floor only rises.
pub type Search {
  task: read Task,
  width: Size,  // for `arrange`
  pub readonly best: Route,
  branches: Heap<Branch>,
  // no route in a branch that's been closed costs less than this, or than `best`
  closed_floor: Int,
}

pub fn Search.new(task: Task, take start: Route, width: Size) -> Search {
  var root = Branch { floor: 0, decisions: List.filled(task.needs.size, Decision.dropped) }
  for id in task.useful { root.decisions[id] = :undecided }
  for id in task.waiting_ticks { root.decisions[id] = :waiting }
  for id in task.unavoidable_look_ups { root.decisions[id] = :chosen }
  Search { task, width, closed_floor: start.cost, best: start, branches: Heap.of([root], is_lower) }
}

pub fn Search.outcome(self) -> Outcome {
  floor = min(@closed_floor, @best.cost)
  Outcome { best: @best, floor: min(floor, @branches.peek()?.floor else floor) }
}

pub fn Search.offer(edit self, take route: Route) {
  if route.cost < @best.cost { @best = route }
}

// Tries to beat the best route, until the work runs out.
pub fn Search.advance(edit self, work: Int) {
  var budget = Budget(work)
  while not budget.is_spent() and @branches.pop(is_lower) is some(branch) {
    if branch.floor >= @best.cost { return }
    bound = find_bound(@task, branch.decisions, @width, edit budget) else continue
    if bound.cost >= @best.cost { continue }
    open = open_ideas(@task, branch.decisions)
    if not open.is_empty() {
      for child in split(@task, branch, bound, open, @best.cost, edit budget) {
        @branches.push(child, is_lower)
      }

      continue
    }

    chosen = chosen_sections(@task, branch.decisions)
    route = @task.route_from(chosen, @width, edit budget)

    // If none was spare, they're a route. It meets its bound unless `arrange` was narrowed.
    if route.order.size == chosen.size {
      @closed_floor = min(@closed_floor, max(branch.floor, bound.cost))
    }

    @offer(route)
  }
}

// The wanted ideas that have an undecided teacher. One that a chosen section teaches may still be
// open, since that section could be in a circle. So may one that a tick needs to teach a wanted
// idea.
fn open_ideas(task: Task, decisions: [Decision]) -> List<IdeaId> {
  var ideas = BitSet.new()
  task.catalog.waiting.add_with_awaited(
    edit ideas,
    wanted_ideas(task, decisions).list(),
    task.known,
  )
  ideas.list().filter(idea => task.teachers[idea].any(id => decisions[id] == :undecided))
}

// Splits a branch by whether one section is chosen. Each half has its own copy of the decisions, so
// a branch for every teacher of an idea would take far more memory than its bound took work. It
// leaves out routes that can't cost less than `to_beat`.
fn split(
  task: Task,
  branch: Branch,
  bound: Bound,
  open: [IdeaId],
  to_beat: Int,
  edit budget: Budget,
) -> List<Branch> {
  var decisions = copy branch.decisions
  for id in task.useful {
    if decisions[id] == :undecided and bound.cost + bound.surcharges[id] >= to_beat {
      decisions[id] = :dropped
    }
  }

  // Takes an idea that nothing teaches yet, with the fewest choices, and nearest the goals.
  idea = open.min_by(idea => {
    teachers = task.teachers[idea]
    is_taught = teachers.any(id => decisions[id] == :chosen)
    (is_taught, teachers.count(id => decisions[id] == :undecided), -task.depths[idea])
  }) else panic("only a branch with an open idea is split")

  var children = List<Branch>()
  undecided = task.teachers[idea].filter(id => decisions[id] == :undecided)
  if undecided.min_by(id => bound.surcharges[id]) is some(id) {
    var child = Branch { floor: max(branch.floor, bound.cost + bound.surcharges[id]), decisions }
    child.decisions[id] = :chosen
    if not task.is_look_up(id) or keep_to_last_resorts(task, edit child.decisions, edit budget) {
      children.push(child)
    }

    decisions[id] = :dropped
  }

  children.push(Branch { floor: max(branch.floor, bound.cost), decisions })
  children
}

// Drops the look-ups that the chosen ones make needless, and returns false if one of those is
// needless itself. It may miss that while more are needed, but not once the chosen ones are enough.
fn keep_to_last_resorts(task: Task, edit decisions: List<Decision>, edit budget: Budget) -> Bool {
  chosen = task.optional_look_ups.filter(id => decisions[id] == :chosen)
  taken = task.unavoidable_look_ups + chosen
  needed = still_needed(task, taken, id => decisions[id] != :dropped, edit budget)
  for id in task.optional_look_ups {
    if decisions[id] == :undecided and not needed.has(id) { decisions[id] = :dropped }
  }

  chosen.all(look_up => {
    others = taken.filter(id => id != look_up)
    still_needed(task, others, id => decisions[id] != :dropped, edit budget).has(look_up)
  })
}
