// The least cost of a route, for shelves that are too large to try every order on. It shares
// nothing with the program's search: it reads forward, and remembers each set of ideas.
import ../catalog { WrittenCatalog }
import ../sections { Section }
import ./ticked { Counted, counted }

// A set of ideas has a bit for each.
fn bits(ideas: [Size]) -> Int { ideas.sum(idea => 1 << idea) }

type Lesson { notation: Size?, pages: Int, assumes: Int, teaches: Int }

// What she has learned, and the notation that she last read.
type Place { learned: Int, notation: Size? }

fn Place.can_use(self, lesson: Lesson) -> Bool {
  (lesson.assumes & ~@learned) == 0 and (lesson.teaches & ~@learned) != 0
}

fn Place.after(self, lesson: Lesson) -> Place {
  Place { learned: @learned | lesson.teaches, notation: lesson.notation }
}

fn furthest(start: Place, lessons: [Lesson]) -> Int {
  var place = start
  while lessons.first_where(lesson => place.can_use(lesson)) is some(next) {
    place = place.after(next)
  }

  place.learned
}

type Puzzle {
  lessons: List<Lesson>,
  ticks: List<Lesson>,
  switch_cost: Int,
  start: Place,
  goals: Int,
}

// Her ticks teach her all that they can after each lesson.
fn Puzzle.after(self, place: Place, lesson: Lesson) -> Place {
  Place { learned: furthest(place.after(lesson), @ticks), notation: lesson.notation }
}

fn Puzzle.price(self, place: Place, lesson: Lesson) -> Int {
  is_change = place.notation is some(last) and last != lesson.notation
  lesson.pages + if is_change { @switch_cost } else { 0 }
}

// The least that it costs to reach the goals from here, if spare sections are allowed.
fn Puzzle.cost_to_go(self, place: Place, edit memo: Map<Place, Int>) -> Int {
  if (@goals & ~place.learned) == 0 { return 0 }
  if memo.get(place) is some(cost) { return cost }
  var least = Int.max_value()
  for lesson in @lessons {
    if place.can_use(lesson) {
      least = min(least, @price(place, lesson) + @cost_to_go(@after(place, lesson), edit memo))
    }
  }

  memo[place] = least
  least
}

fn Puzzle.has_spare(self, read: [Lesson]) -> Bool {
  for at in 0..read.size {
    if (@goals & ~furthest(@start, read[..at] + read[at + 1..] + @ticks[..])) == 0 { return true }
  }

  false
}

// Whether some route begins with `read`, and costs at most `allowance` more.
fn Puzzle.can_finish(
  self,
  read: [Lesson],
  place: Place,
  allowance: Int,
  edit memo: Map<Place, Int>,
) -> Bool {
  if @cost_to_go(place, edit memo) > allowance { return false }
  if (@goals & ~place.learned) == 0 { return not @has_spare(read) }
  for lesson in @lessons {
    if not place.can_use(lesson) { continue }
    left = allowance - @price(place, lesson)
    if @can_finish(read + [lesson], @after(place, lesson), left, edit memo) { return true }
  }

  false
}

fn lessons_of(sections: [Section]) -> List<Lesson> {
  sections.map(section => Lesson {
    notation: section.notation,
    pages: section.pages,
    assumes: bits(section.assumes),
    teaches: bits(section.teaches),
  })
}

pub fn unreachable_ideas(shelf: Counted) -> List<Size> {
  reached =
    furthest(Place { learned: bits(shelf.known), notation: none }, lessons_of(shelf.sections))
  List.filled_by(shelf.idea_count, idea => Size(idea)).filter(idea => (reached & (1 << idea)) == 0)
}

pub fn least_cost(shelf: Counted, switch_cost: Int) -> Int {
  lessons = lessons_of(shelf.sections.filter(section => not section.is_ticked))
  ticks = lessons_of(shelf.sections.filter(section => section.is_ticked))
  known = furthest(Place { learned: bits(shelf.known), notation: none }, ticks)
  start = Place { learned: known, notation: none }
  goals = bits(shelf.goals) & furthest(start, lessons + ticks)
  puzzle = Puzzle { lessons, ticks, switch_cost, start, goals }
  var memo = Map<Place, Int>(), allowance = 0
  while not puzzle.can_finish([], start, allowance, edit memo) { allowance += 1 }
  allowance
}

// Each shelf's sections on a route are a route of that shelf, and it takes a change to go between
// shelves. So nothing beats reading the cheapest route of each in turn.
pub fn least_cost_of_joined(shelves: [WrittenCatalog], switch_cost: Int) -> Int {
  costs = shelves.map(shelf => least_cost(counted(shelf), switch_cost)).filter(cost => cost > 0)
  costs.sum() + switch_cost * max(costs.size - 1, 0)
}
