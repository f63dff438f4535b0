// Shelves that fall short of their goals, and a slow, plain version of the rules for look-ups. It
// tries every set of them, and calls nothing of the program's.
import random
import ./catalog { Catalog, Pages, Section }
import ./models/every_order { cost_of, ideas_from, pages_rested_on }
import ./models/ticked { is_waited_for }
import ./models/wide { least_cost }

pub data Allowance { idea: Size, pages: Pages }

pub data Shortfall {
  books: Catalog,  // with no look-ups
  allowed: List<Allowance>,
  file_order: List<Size>,  // the ideas, as they first appear
}

// Has most sections assume some of five new ideas. Most of those are allowed, and so are a few of
// the old ones, which may be taught, known, goals or in a circle.
pub fn Shortfall.new(take books: Catalog, seed: u32) -> Shortfall {
  var rng = random.new(seed)
  taught = List.filled_by(books.ideas.size, idea => Size(idea))
  untaught = List.filled_by(5, at => Size(taught.size + at))
  books.ideas.extend(untaught.map(idea => "idea {idea}"))
  for edit section in books.sections { section.assumes.extend(rng.sample(untaught, rng.below(3))) }
  if rng.chance(0.1) { books.goals.push(untaught[0]) }

  ideas = rng.sample(untaught, rng.between(4, 5)) + rng.sample(taught, rng.below(3))
  Shortfall {
    books,
    allowed: ideas.map(idea => Allowance { idea, pages: Pages(rng.between(1, 12)) }),
    file_order: taught + untaught,
  }
}

// What the option adds: any idea in the file that no teaches: line or look up line names.
pub fn Shortfall.allow_untaught(edit self, pages: Pages) {
  named = @books.sections.flat_map(section => section.teaches) + @allowed.map(each => each.idea)
  untaught = @file_order.filter(idea => not named.has(idea))
  @allowed.extend(untaught.map(idea => Allowance { idea, pages }))
}

// The books' sections, and then a step for each allowance.
pub fn Shortfall.catalog(self) -> Catalog {
  look_ups = @allowed.map(allowance => Section {
    book: "Look up",
    title: @books.ideas[allowance.idea],
    notation: none,
    pages: allowance.pages,
    assumes: [],
    teaches: [allowance.idea],
  })

  Catalog { ..@books, sections: @books.sections + look_ups }
}

pub fn Shortfall.knowing(self, look_ups: [Allowance]) -> Catalog {
  Catalog { ..@books, known: Set.of(@books.known + look_ups.map(each => each.idea)).keys() }
}

fn Shortfall.goals_reached(self, look_ups: [Allowance]) -> Int {
  ideas = ideas_from(@knowing(look_ups), @books.sections)
  @books.goals.count(goal => ideas.has(goal))
}

// Every set of look-ups that a list may have.
pub fn Shortfall.last_resorts(self) -> List<List<Allowance>> {
  var sets: List<List<Allowance>> = [[]]
  for allowance in @allowed { sets = sets + sets.map(set => set + [allowance]) }
  most = @goals_reached(@allowed)
  sets.filter(set => {
    @goals_reached(set) == most
      and set.all(left_out => @goals_reached(set.filter(each => each != left_out)) < most)
  })
}

fn pages_of(look_ups: [Allowance]) -> Int { look_ups.sum(each => Int(each.pages)) }

pub fn Shortfall.least_cost(self, switch_cost: Int) -> Int {
  costs = @last_resorts().map(set => pages_of(set) + least_cost(@knowing(set), switch_cost))
  costs.min() else panic("some set is a last resort")
}

pub fn Shortfall.look_ups_in(self, order: [Size]) -> List<Allowance> {
  order.sorted().filter_map(id => @allowed.get(id - @books.sections.size))
}

// Checks a list's look-ups, their places, its cost and the one-notation limit. Returns how many
// notations were enough by themselves.
pub fn Shortfall.check(self, order: [Size], cost: Int, switch_cost: Int) -> Int {
  first_look_up = @books.sections.size
  sections = order.filter(id => id < first_look_up)
  look_ups = @look_ups_in(order)
  expect @last_resorts().has(look_ups)
  expect cost == pages_of(look_ups) + cost_of(@books, sections, switch_cost)

  expect order == order.sorted_by(id => {
    if sections.find(id) is some(at) { return (at, Int.max_value()) }
    idea = @allowed[id - first_look_up].idea
    user = sections.find_where(section => @books.sections[section].assumes.has(idea))
    place: Int = if is_waited_for(@books, idea) { -1 } else { user else sections.size }
    (place, @file_order.find(idea) else panic("the file has the idea"))
  })

  limits = List
    .filled_by(@books.notations.size, notation => Size(notation))
    .filter_map(notation => pages_rested_on(@knowing(look_ups), notation))
  for pages in limits { expect cost - pages_of(look_ups) <= pages }
  limits.size
}
