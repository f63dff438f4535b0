// Finds a cheap route quickly, by simulated annealing. Each move gives the sections made-up prices
// that favor most of the current route, and then picks the cheapest way to each idea.
import bitset { BitSet }
import random
import ./budget { Budget }
import ./idea_sets { IdeaId }
import ./last_resort { drop_needless }
import ./sections { SectionId }
import ./task { Route, Task }

// How many orders are followed at once. Most routes are thrown away, so a rough order will do.
const width = 3

// The longest run of steps that one move tries to replace.
const max_run = 8

pub fn first_route(task: Task, edit budget: Budget) -> Route {
  route_at(task, task.catalog.sections.map(section => F64(section.pages)), edit budget)
}

// Returns the cheapest route that it meets, which may be `start`.
pub fn anneal(task: Task, take start: Route, work: Int, edit rng: random.Rng) -> Route {
  require not start.order.is_empty()

  var budget = Budget(work), current = start, best = start

  // Look-ups are left out, since a high price for them would drown the choice of sections.
  look_ups = task.look_ups_in(start.order)
  average_step =
    F64(start.cost - task.pages(look_ups)) / F64(max(start.order.size - look_ups.size, 1))
  while not budget.is_spent() {
    candidate = route_at(task, shaken_prices(task, current, edit rng), edit budget)
    if candidate.cost < best.cost { best = candidate }

    temperature = 0.5 * average_step * F64(budget.left) / F64(work)
    if F64(candidate.cost - current.cost) <= -temperature * rng.float().ln() { current = candidate }
  }

  best
}

// Discounts the route's sections, apart from one run of them, and favors one notation.
fn shaken_prices(task: Task, route: Route, edit rng: random.Rng) -> List<F64> {
  sections = task.catalog.sections
  favorite = sections[task.useful[rng.below(task.useful.size)]].notation
  penalty = F64(task.switch_cost) * rng.float()
  var prices = List.filled(sections.size, 0.0)
  for id in task.useful {
    prices[id] = F64(sections[id].pages) * (0.5 + rng.float())
    if sections[id].notation != favorite and not task.is_look_up(id) { prices[id] += penalty }
  }

  // A deep discount makes a small move, and a slight one lets the whole route change.
  discount = (-7.0 * rng.float()).exp()
  run_start = rng.below(route.order.size)
  run_end = run_start + 1 + rng.below(max_run)
  for at, id in route.order {
    prices[id] *= if run_start <= at < run_end { 1.0 + 3.0 * rng.float() } else { discount }
  }

  prices
}

// The prices first choose the look-ups. Those are then free, and no others can be had.
pub fn route_at(task: Task, take prices: List<F64>, edit budget: Budget) -> Route {
  for id in task.unavoidable_look_ups + task.waiting_ticks { prices[id] = 0.0 }
  if not task.optional_look_ups.is_empty() {
    cheapest = BitSet.of(cheapest_sections(task, prices, edit budget))
    wished = task.optional_look_ups.filter(id => cheapest.has(id)).sorted_by(id => prices[id])
    for id in task.optional_look_ups { prices[id] = F64.infinity() }
    for id in drop_needless(task, wished, edit budget) { prices[id] = 0.0 }
  }

  sections = cheapest_sections(task, prices, edit budget)
  task.route_from(sections, width, edit budget)
}

type Offer { price: F64, section: SectionId }

fn is_cheaper(a: Offer, b: Offer) -> Bool { a.price < b.price }

// Learns every idea, cheapest first, and returns each with the section that taught it. A section is
// priced together with the set of those that lead up to it, so shared background counts once.
fn cheapest_lessons(task: Task, prices: [F64]) -> List<(IdeaId, SectionId)> {
  var missing = task.needs.map(needs => needs.size), offers = Heap<Offer>()
  for id in task.useful {
    if missing[id] == 0 {
      offers.push(Offer { price: prices[id], section: id }, is_cheaper)
    }
  }

  // A free section is left out of these, or a long run of ticks would be slow to price.
  var backgrounds = List.filled(prices.size, BitSet.new())
  var learned = copy task.known, lessons = List<(IdeaId, SectionId)>()
  while offers.pop(is_cheaper) is some(offer) {
    var path = replace(edit backgrounds[offer.section], BitSet.new())
    if prices[offer.section] > 0.0 { path.add(offer.section) }
    for idea in task.teaches[offer.section] {
      if not learned.add(idea) { continue }
      lessons.push((idea, offer.section))
      for user in task.users[idea] {
        backgrounds[user].add_all(path)
        missing[user] -= 1
        if missing[user] > 0 { continue }
        var price = prices[user]
        for id in backgrounds[user].iter() { price += prices[id] }
        offers.push(Offer { price, section: user }, is_cheaper)
      }
    }
  }

  lessons
}

// Returns sections that reach the goals, in an order that can be read.
fn cheapest_sections(task: Task, prices: [F64], edit budget: Budget) -> List<SectionId> {
  lessons = cheapest_lessons(task, prices)
  var wanted = BitSet.of(task.goals), chosen = List<SectionId>()
  for (idea, id) in reverse lessons {
    if not wanted.has(idea) or chosen.last() == id { continue }
    chosen.push(id)
    for need in task.needs[id] { wanted.add(need) }
  }

  chosen.retain(id => not task.catalog.sections[id].is_ticked)
  budget.charge_pricing(task.scale, task.useful.size + task.waiting_ticks.size, chosen.size)
  chosen.reversed()
}
