// Looks for a route that keeps to a few notations. Annealing replaces a few steps at a time, so on
// a large shelf it seldom gets from a route with many changes to one with hardly any.
import bitset { BitSet }
import ./anneal { route_at }
import ./budget { Budget }
import ./sections { NotationId }
import ./task { Route, Task }

// Some notations in rising order, and the cost of a route that leaves them as little as it can.
type Shortlist { notations: List<NotationId>, cost: Int }

fn is_cheaper(a: Shortlist, b: Shortlist) -> Bool { a.cost < b.cost }

// Tries each notation, and then adds one at a time to the shortlist that did best, until the work
// runs out. With a handful of notations, that tries every combination.
pub fn route_in_few_notations(task: Task, edit budget: Budget) -> Route? {
  notations = BitSet.of(task.useful.filter_map(id => task.catalog.sections[id].notation)).list()
  var shortlists = Heap.of([Shortlist { notations: [], cost: 0 }], is_cheaper)
  var tried = Set<List<NotationId>>(), best: Route? = none
  while shortlists.pop(is_cheaper) is some(shorter) {
    for notation in notations {
      if budget.is_spent() { return best }
      if shorter.notations.has(notation) { continue }
      longer = (shorter.notations + [notation]).sorted()
      if not tried.add(longer) { continue }
      route = route_at(task, prices_favoring(task, BitSet.of(longer)), edit budget)
      shortlists.push(Shortlist { notations: longer, cost: route.cost }, is_cheaper)
      if not (best is some(other) and other.cost <= route.cost) { best = route }
    }
  }

  best
}

// One section in another notation is dearer than all those in the favorites together.
fn prices_favoring(task: Task, favorites: BitSet) -> List<F64> {
  penalty = task.pages(task.useful)
  task.catalog.sections.map(section => {
    is_other = section.notation is some(notation) and not favorites.has(notation)
    F64(section.pages + if is_other { penalty } else { 0 })
  })
}
