// Finds a cost that no route can beat, given some decisions about which sections are in it.
//
// A cut is a set of sections of which every route has to read at least one. So every route pays at
// least the price of the cheapest. That much is added to the bound and taken off each price in the
// cut, so that no page is counted twice, and this goes on until the goals can be reached for free.
import bitset { BitSet }
import ./arrange { arrange }
import ./budget { Budget }
import ./idea_sets { IdeaId, add_all }
import ./sections { SectionId }
import ./task { Task }

// There's nothing to decide about a waiting tick. It's free, and she needn't get what it waits for.
pub type Decision = undecided | chosen | dropped | waiting

// A route that keeps to the decisions costs at least `cost`, plus the `surcharges` of its sections.
pub data Bound { cost: Int, surcharges: List<Int> }

// Returns none if no route keeps to the decisions. `width` is for `arrange`.
pub fn find_bound(task: Task, decisions: [Decision], width: Size, edit budget: Budget) -> Bound? {
  budget.charge_bound(task.scale)
  chosen = chosen_sections(task, decisions)
  var ledger = Ledger(task, decisions)
  more_pages = try ledger.pay_for(unavoidable_ideas(task, decisions), edit budget)

  // The chosen sections force some changes, even if all that the undecided ones teach is given.
  var given = copy task.known
  for idea, teachers in task.teachers {
    if teachers.any(id => decisions[id] == :undecided) { task.catalog.learn(edit given, [idea]) }
  }

  changes = max(arrange(task.catalog, chosen, given, width, edit budget).fewest_stints - 1, 0)
  Bound {
    cost: task.pages(chosen) + more_pages + task.switch_cost * changes,
    surcharges: ledger.prices,
  }
}

pub fn chosen_sections(task: Task, decisions: [Decision]) -> List<SectionId> {
  task.useful.filter(id => decisions[id] == :chosen)
}

// The goals, and what the chosen sections need.
pub fn wanted_ideas(task: Task, decisions: [Decision]) -> BitSet {
  var wanted = BitSet.of(task.goals)
  for id in chosen_sections(task, decisions) { add_all(edit wanted, task.needs[id]) }
  wanted
}

// The wanted ideas, and whatever all the remaining teachers of one of them need. An idea that only
// ticks teach is left to its cut, since each along a run of ticks would walk the whole run.
fn unavoidable_ideas(task: Task, decisions: [Decision]) -> List<IdeaId> {
  var ideas = wanted_ideas(task, decisions), pending = ideas.list()
  while pending.pop() is some(idea) {
    teachers = task.teachers[idea].filter(id => decisions[id] != :dropped)
    first = teachers.first() else continue
    if decisions[first] == :waiting { continue }
    for need in task.needs[first] {
      if teachers.all(id => task.needs[id].has(need)) and ideas.add(need) { pending.push(need) }
    }
  }

  ideas.list()
}

type Ledger {
  task: read Task,
  decisions: [Decision],
  prices: List<Int>,   // for each section, its pages that haven't been counted yet
  free: BitSet,        // the ideas that can be reached by sections whose price is 0
  missing: List<Int>,  // for each section, how many of its needs aren't free
}

fn Ledger.new(task: Task, decisions: [Decision]) -> Ledger {
  prices = List.filled_by(decisions.size, id => {
    if decisions[id] == :undecided { Int(task.catalog.sections[id].pages) } else { 0 }
  })

  missing = task.needs.map(needs => needs.size)
  var ledger = Ledger { task, decisions, prices, free: task.known, missing }
  for id in task.useful { ledger.read_if_free(id) }
  ledger
}

// An idea that isn't free yet, and how many sections its last cut had.
type Debt { cut_size: Int, idea: IdeaId }

fn is_narrower(a: Debt, b: Debt) -> Bool { (a.cut_size, a.idea) < (b.cut_size, b.idea) }

// Returns the pages that it took to make the ideas free, or none if one is out of reach. Narrow
// cuts go first, since they use up the least of the prices.
fn Ledger.pay_for(edit self, ideas: [IdeaId], edit budget: Budget) -> Int? {
  var paid = 0, debts = Heap.of(ideas.map(idea => Debt { cut_size: 0, idea }), is_narrower)
  while debts.pop(is_narrower) is some(debt) {
    if @free.has(debt.idea) { continue }
    cut = @find_cut(debt.idea, edit budget)
    if not (debts.peek() is some(next) and next.cut_size < cut.size) {
      price = try cut.map(id => @prices[id]).min()
      paid += price
      for id in cut {
        @prices[id] -= price
        @read_if_free(id)
      }
    }

    debts.push(Debt { cut_size: cut.size, idea: debt.idea }, is_narrower)
  }

  paid
}

// Grows a zone of ideas around `root`, until no section of price 0 leads into it from outside. A
// route has to enter the zone somewhere, so the sections that do lead into it are a cut.
fn Ledger.find_cut(self, root: IdeaId, edit budget: Budget) -> List<SectionId> {
  var zone = BitSet.of([root]), pending: List<IdeaId> = [root], priced = BitSet.new()
  budget.charge_new_cut()
  while pending.pop() is some(idea) {
    budget.charge_cut_teachers(@task.teachers[idea].size)
    for id in @task.teachers[idea] {
      if @decisions[id] == :dropped or @starts_in(zone, id) { continue }
      if @prices[id] > 0 {
        priced.add(id)
        continue
      }

      deepest = @task.needs[id].max_by(need => if @free.has(need) { 0 } else { @task.depths[need] })
      need = deepest else panic("a section with no price and no needs has been read")
      zone.add(need)
      pending.push(need)
    }
  }

  priced.list().filter(id => not @starts_in(zone, id))
}

fn Ledger.starts_in(self, zone: BitSet, id: SectionId) -> Bool {
  @task.needs[id].any(need => zone.has(need))
}

fn Ledger.is_free(self, id: SectionId) -> Bool {
  @prices[id] == 0 and @missing[id] == 0 and @decisions[id] != :dropped
}

// Reads the section if it costs nothing, and then every other that comes free.
fn Ledger.read_if_free(edit self, first: SectionId) {
  if not @is_free(first) { return }
  var pending: List<SectionId> = [first]
  while pending.pop() is some(id) {
    for idea in @task.teaches[id] {
      if not @free.add(idea) { continue }
      for user in @task.users[idea] {
        @missing[user] -= 1
        if @is_free(user) { pending.push(user) }
      }
    }
  }
}
