import random
import tasks
import ./gaps { find_gaps }
import ./list_checks { check_list }
import ./look_ups { allow_untaught }
import ./models/every_look_up { LookUpModel }
import ./models/every_order { cost_of, one_notation_limits, solve }
import ./models/printout { file_for }
import ./models/ticked { counted }
import ./models/wide { least_cost, least_cost_of_joined }
import ./parse
import ./purposes { find_purposes }
import ./report { describe }
import ./samples { catalog_from, catalog_of, catalog_text }
import ./sections { Pages, Section }
import ./shelves {
  all_ideas, in_two_notations, joined, shelf_of_any_shape, small_shelf, wide_shelf, with_look_ups,
  with_ticked_circles,
}

fn planned(header: Str, rows: [Str], switch_cost: SwitchCost) -> (List<SectionId>, Int) {
  plan = make_plan(catalog_of(header, rows), switch_cost, 1_000_000)
  (plan.order, plan.cost)
}

test "background that two goals share is counted once" {
  rows: List<Str> = ["A 20 >base", "A 2 base>g", "A 2 base>h", "A 15 >g", "A 15 >h"]
  expect planned("goals: g, h", rows, 0) == ([0, 1, 2], 24)
  expect planned("goals: g", rows, 0) == ([3], 15)
}

test "a shorter treatment is taken only if it's worth the change of notation" {
  rows: List<Str> = ["A 10 >a", "A 5 a>g", "B 4 >a"]
  expect planned("goals: g", rows, 5) == ([2, 1], 14)
  expect planned("goals: g", rows, 7) == ([0, 1], 15)
}

test "a spare section isn't kept to save a change of notation" {
  // Starting with section 0 would cost 14.
  rows: List<Str> = ["A 1 >p", "A 1 p>z", "B 1 >p,q", "B 1 z,q>g"]
  expect planned("goals: g", rows, 10) == ([2, 1, 3], 23)
}

fn is_accepted(order: [SectionId], cost: Int, floor: Int) -> Bool {
  catalog = catalog_of("goals: g", ["A 1 >a", "A 2 b>g", "B 4 a>b"])
  checked_plan(catalog, 10, Outcome { best: Route { order, cost }, floor }) is not none
}

test "the check refuses a cost that isn't the list's, and a floor above it" {
  // There are 7 pages, and a change back costs as much as the change away.
  expect is_accepted([0, 2, 1], 27, floor: each(7, 27))
  expect not is_accepted([0, 2, 1], 27, floor: 28)
  expect not is_accepted([0, 2, 1], each(7, 17, 37), floor: 7)
  expect not is_accepted([0, 1, 2], 17, floor: 7)  // the right cost, of a list that can't be read
}

type Charge = Int where 0 <= it <= 20
type Work = Int where 0 <= it <= 10_000
type SomeEffort = Int where 1 <= it <= 3

test "agrees with the model, however little work it's given" (
  seed: u32,
  switch_cost: Charge,
  work: Work,
) {
  shelf = small_shelf(seed)
  catalog = catalog_from(shelf)
  answers = solve(counted(shelf))
  least = answers.least_cost(counted(shelf), switch_cost)
  expect find_gaps(catalog).map(gap => gap.idea) == answers.unreachable

  hurried = make_plan(catalog, switch_cost, work)
  thorough = make_plan(catalog, switch_cost, 1_000_000)
  expect hurried.floor <= least and thorough.floor == least and thorough.cost == least
  for plan in [hurried, thorough] {
    expect answers.routes.has(plan.order)
    expect plan.cost == cost_of(shelf.sections, plan.order, switch_cost)
  }
}

test "the wide model agrees with the one that tries every order" (seed: u32, switch_cost: Charge) {
  shelf = counted(small_shelf(seed))
  expect least_cost(shelf, switch_cost) == solve(shelf).least_cost(shelf, switch_cost)
}

test "the wide model doesn't keep a spare section either" {
  text = catalog_text("goals: g", ["A 1 >p", "A 1 p>z", "B 1 >p,q", "B 1 z,q>g"])
  expect least_cost(counted(parse.read_catalog(text)), 10) == 23
}

test "on a wide shelf, the least cost is between the floor and the cost" (
  seed: u32,
  switch_cost: Charge,
  work: Work,
  effort: SomeEffort,
) {
  shelf = wide_shelf(seed)
  plan = make_plan(catalog_from(shelf), switch_cost, 10 * work, effort)
  expect plan.floor <= least_cost(counted(shelf), switch_cost) <= plan.cost
  expect plan.cost == cost_of(shelf.sections, plan.order, switch_cost)
}

test "on 60 to 300 sections in dozens of notations, the least cost is between the floor and the cost" {
  set_time_limit(120s)
  for count in 2..=10 {
    shelves = List.filled_by(count, at => wide_shelf(u32(100 * count + at)))
    switch_cost = SwitchCost(3 * (count % 4))
    plan = make_plan(catalog_from(joined(shelves)), switch_cost, 2_000_000)
    expect plan.floor <= least_cost_of_joined(shelves, switch_cost) <= plan.cost
  }
}

test "without ticks, every step names a goal, or a later step that assumes what it teaches" (
  seed: u32,
) {
  catalog = catalog_from(small_shelf(seed))
  order = make_plan(catalog, 5, 10_000).order
  for at, purposes in find_purposes(catalog, order) {
    expect not purposes.is_empty()
    for purpose in purposes {
      expect catalog.sections[order[at]].teaches.has(purpose.idea)
      expect purpose.is_goal == catalog.goals.has(purpose.idea)
      expect purpose.is_goal or not purpose.needed_by.is_empty()
      for step, id in order {
        assumes = catalog.sections[id].assumes.has(purpose.idea)
        expect purpose.needed_by.has(step) == (step > at and assumes)
      }
    }
  }
}

test "the report says when the search stopped before it was sure" {
  catalog = catalog_of("goals: g", ["A 10 >a", "A 5 a>g", "B 4 >a"])
  expect describe(catalog, make_plan(catalog, 5, 1_000_000), [], 40)
    .contains("Cost: 14 (9 pages, and 1 change of notation at 5)\nNo list costs less.\n")
  expect describe(catalog, make_plan(catalog, 5, 20), [], 40)
    .contains("\nThis is the cheapest list found. None costs less than 9. ")
}

// The test fails if the planning takes more memory than this.
fn plan_within(bytes: Int, catalog: Catalog, switch_cost: SwitchCost, work: Int) -> Plan {
  tasks.isolated(
    limits: tasks.Limits { memory: bytes },
    () => make_plan(catalog, switch_cost, work),
  )
}

test "hundreds of treatments of the same three ideas don't fill the memory" {
  rows = List.filled_by(600, id => "B{id} 5 >g{id % 3}")
  catalog = catalog_of("goals: g0, g1, g2", rows.map(row => row[..]))
  expect plan_within(8 << 20, catalog, 10, 10_000_000).cost == 35
}

test "memory keeps in step with the work, whatever the shape of the shelf" (seed: u32) {
  set_time_limit(120s)
  work = 4_000_000
  _ = plan_within((1 << 20) + work / 4, catalog_from(shelf_of_any_shape(seed)), 10, work)
}

test "more effort never gives a dearer list, or a lower floor" (
  seed: u32,
  switch_cost: Charge,
  work: Work,
  effort: SomeEffort,
) {
  set_time_limit(120s)
  catalog = catalog_from(shelf_of_any_shape(seed))
  less = make_plan(catalog, switch_cost, 30 * work, effort)
  more = make_plan(catalog, switch_cost, 30 * work, effort + 1)
  expect more.cost <= less.cost and more.floor >= less.floor
}

test "a list never costs more than what the goals rest on in one notation" (
  seed: u32,
  switch_cost: SwitchCost,
  work: Work,
  effort: SomeEffort,
) {
  set_time_limit(120s)
  for shelf in [small_shelf(seed), wide_shelf(seed), shelf_of_any_shape(seed)] {
    cost = make_plan(catalog_from(shelf), switch_cost, work, effort).cost
    for pages in one_notation_limits(counted(shelf)) { expect cost <= pages }
  }
}

test "with no work to spend, a list keeps the one-notation limit, on 600 shuffled shelves" {
  set_time_limit(120s)
  var rng = random.new(1), compared = 0
  for seed in 0..600 {
    var shelf = wide_shelf(u32(seed))
    rng.shuffle(edit shelf.sections)
    for edit section in shelf.sections {
      section.notation = section.notation.map(id => Size(id % (2 + seed % 2)))
    }

    cost = make_plan(catalog_from(shelf), seed % 50, 0).cost
    for pages in one_notation_limits(counted(shelf)) {
      expect cost <= pages
      compared += 1
    }
  }

  expect compared >= 100
}

test "with look-ups, it agrees with the model, however little work it's given" (
  seed: u32,
  switch_cost: Charge,
  work: Work,
) {
  set_time_limit(120s)
  for books in [small_shelf(seed), wide_shelf(seed)] {
    shelf = with_look_ups(books, seed)
    catalog = catalog_from(shelf)
    model = LookUpModel(shelf)
    least = model.least_cost(switch_cost)
    hurried = make_plan(catalog, switch_cost, work)
    thorough = make_plan(catalog, switch_cost, 100_000_000)
    expect hurried.floor <= least and thorough.floor == least and thorough.cost == least
    for plan in [hurried, thorough] {
      check_list(model, all_ideas(shelf), plan.order, plan.cost, switch_cost)
    }
  }
}

// A third of the seeds get no work at all. The rest of the first 600 get from next to none up to
// some 23,000, so that the search is cut short at many different points.
fn hurried_work(seed: Int) -> Int { 19 * (seed % 3) * seed }

test "look-ups aside, a hurried list keeps the one-notation limit, on 600 shelves" {
  set_time_limit(120s)
  var compared = 0
  for seed in 0..600 {
    books = in_two_notations(wide_shelf(u32(seed)), u32(seed))
    shelf = with_look_ups(books, u32(seed))
    model = LookUpModel(shelf)
    plan = make_plan(catalog_from(shelf), seed % 50, hurried_work(seed))
    check_list(model, all_ideas(shelf), plan.order, plan.cost, seed % 50)
    compared += one_notation_limits(model.books_after(plan.order)).size
  }

  expect compared >= 100
}

test "allowing look-ups that aren't needed doesn't change a search that's cut short" (seed: u32) {
  set_time_limit(120s)
  var catalog = catalog_from(shelf_of_any_shape(seed))
  for section in catalog.sections.first_items(50).reversed() {
    catalog.sections.push(Section { ..section, pages: 1, assumes: [catalog.ideas.size] })
    catalog.ideas.push("shortcut")
  }

  expect make_plan(allow_untaught(catalog, 1), 10, 300_000) == make_plan(catalog, 10, 300_000)
}

test "more effort never gives a dearer list, even if it leads to other look-ups" {
  set_time_limit(120s)
  for seed in 0..1500 {
    shelf = in_two_notations(wide_shelf(u32(seed)), u32(seed))
    catalog = catalog_from(with_look_ups(shelf, u32(seed)))
    costs =
      [Size(1), 2, 3].map(effort => make_plan(catalog, 50, 10 + seed % 4 * 1_000, effort).cost)
    expect costs.reversed().is_sorted()
  }
}

// The names of the steps, the cost and the floor.
fn plan_for_file(text: Str, option: Pages?, work: Int) -> (List<Text>, Int, Int) {
  catalog = allow_untaught(catalog_from(parse.read_catalog(text)), option)
  plan = make_plan(catalog, 10, work)
  steps = plan.order.map(id => "{catalog.sections[id].book}: {catalog.sections[id].title}")
  (steps, plan.cost, plan.floor)
}

// Puts a few lines anywhere in the file. Some of their ideas are on lines of both kinds.
fn with_strays(text: Str, edit rng: random.Rng) -> Text {
  var lines = text.lines().map(line => "{line}")
  for _ in 0..rng.between(1, 4) {
    names = List.filled_by(1 << rng.below(10), at => "stray {at}").join(", ")
    keyword = if rng.chance(0.5) { "known" } else { "look up 5" }
    lines.insert(rng.below(lines.size + 1), "{keyword}: {names}")
  }

  lines.join("\n")
}

test "ideas that no goal or book names change nothing, wherever the search stops" {
  set_time_limit(120s)
  var rng = random.new(1)
  for seed in 0..u32(200) {
    var books = if seed % 4 == 0 { shelf_of_any_shape(seed) } else { wide_shelf(seed) }
    if rng.chance(0.3) { books = with_ticked_circles(books, seed) }
    shelf = if rng.chance(0.5) { with_look_ups(books, seed) } else { books }
    text = file_for(shelf)
    option = Pages.of(rng.below(2))
    work = rng.below(2_000 * shelf.sections.size)
    expect plan_for_file(with_strays(text, edit rng), option, work)
      == plan_for_file(text, option, work)
  }
}

test "with ticks in circles, it agrees with the model that tries every order" (
  seed: u32,
  switch_cost: Charge,
  work: Work,
) {
  written = with_ticked_circles(small_shelf(seed), seed)
  shelf = counted(written)
  answers = solve(shelf)
  least = answers.least_cost(shelf, switch_cost)
  expect least_cost(shelf, switch_cost) == least

  hurried = make_plan(catalog_from(written), switch_cost, work)
  thorough = make_plan(catalog_from(written), switch_cost, 1_000_000)
  expect hurried.floor <= least and thorough.floor == least and thorough.cost == least
  for plan in [hurried, thorough] { expect answers.routes.has(plan.order) }
}

test "with ticks in circles, a hurried list keeps the one-notation limit, on 600 shelves" {
  set_time_limit(120s)
  var compared = 0
  for seed in 0..600 {
    books = in_two_notations(with_ticked_circles(wide_shelf(u32(seed)), u32(seed)), u32(seed))
    shelf = if seed % 2 == 0 { books } else { with_look_ups(books, u32(seed)) }
    model = LookUpModel(shelf)
    plan = make_plan(catalog_from(shelf), seed % 50, hurried_work(seed))
    check_list(model, all_ideas(shelf), plan.order, plan.cost, seed % 50)
    if not plan.order.is_empty() {
      compared += one_notation_limits(model.books_after(plan.order)).size
    }
  }

  expect compared >= 100
}
