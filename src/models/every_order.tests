// A slow, plain version of the spec, which tries every order of a small shelf. It calls nothing of
// the program's.
import ../sections { Section }
import ./ticked { Counted }

pub fn knows(shelf: Counted, read: [Size], idea: Size) -> Bool {
  var known = Set.of(shelf.known + read.flat_map(id => shelf.sections[id].teaches))
  while shelf.sections.first_where(section => {
    section.is_ticked
      and section.assumes.all(assumed => known.has(assumed))
      and not section.teaches.all(taught => known.has(taught))
  }) is some(tick) {
    known.extend(tick.teaches)
  }

  known.has(idea)
}

pub fn cost_of(sections: [Section], order: [Size], switch_cost: Int) -> Int {
  var cost = 0
  for at, id in order {
    cost += sections[id].pages
    if at > 0 and sections[order[at - 1]].notation != sections[id].notation { cost += switch_cost }
  }

  cost
}

// Every order that can be read, and in which each section teaches something new. A section that
// teaches nothing new could be removed.
fn all_orders(shelf: Counted) -> List<List<Size>> {
  var orders: List<List<Size>> = [[]], next = 0
  while next < orders.size {
    order = copy orders[next]
    next += 1
    for id, section in shelf.sections {
      if section.assumes.all(idea => knows(shelf, order, idea))
          and not section.teaches.all(idea => knows(shelf, order, idea)) {
        orders.push(order + [Size(id)])
      }
    }
  }

  orders
}

pub data Answers { unreachable: List<Size>, routes: List<List<Size>> }

pub fn solve(shelf: Counted) -> Answers {
  orders = all_orders(shelf)
  unreachable = List
    .filled_by(shelf.idea_count, idea => Size(idea))
    .filter(idea => not orders.any(order => knows(shelf, order, idea)))
  enough = orders.filter(order => {
    shelf.goals.all(goal => unreachable.has(goal) or knows(shelf, order, goal))
  })

  sets = Set.of(enough.map(order => order.sorted())).keys()
  routes = enough.filter(order => {
    not sets.any(set => set.size < order.size and set.all(id => order.has(id)))
  })

  Answers { unreachable, routes }
}

pub fn Answers.least_cost(self, shelf: Counted, switch_cost: Int) -> Int {
  @routes.map(order => cost_of(shelf.sections, order, switch_cost)).min()
    else panic("there is a route")
}

// For each notation that's enough by itself, the pages that the goals rest on there.
pub fn one_notation_limits(shelf: Counted) -> List<Int> {
  List
    .filled_by(shelf.notation_count, notation => Size(notation))
    .filter_map(notation => pages_rested_on(shelf, notation))
}

// The pages of the notation's sections that the goals rest on, or none if it misses a goal that the
// whole shelf reaches. The way back goes through ticks in any notation, at no cost.
fn pages_rested_on(shelf: Counted, notation: Size) -> Int? {
  own = shelf.sections.filter(section => section.notation == notation or section.is_ticked)
  reachable = ideas_from(shelf, shelf.sections)
  goals = shelf.goals.filter(goal => reachable.has(goal))
  if not ideas_from(shelf, own).has_all(Set.of(goals)) { return none }

  var rested_on = List<Section>()
  loop {
    wanted = Set.of(goals + rested_on.flat_map(section => section.assumes))
    more = own.filter(section => {
      section.teaches.any(idea => wanted.has(idea) and not shelf.known.has(idea))
    })

    if more.size == rested_on.size {
      return rested_on.filter(section => not section.is_ticked).sum(section => Int(section.pages))
    }

    rested_on = more
  }
}

pub fn ideas_from(shelf: Counted, sections: [Section]) -> Set<Size> {
  var ideas = Set.of(shelf.known)
  loop {
    count = ideas.size
    for section in sections {
      if section.assumes.all(idea => ideas.has(idea)) { ideas.extend(section.teaches) }
    }

    if ideas.size == count { return ideas }
  }
}
