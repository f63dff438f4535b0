import random
import ./catalog { WrittenCatalog }
import ./models/every_order { cost_of }
import ./models/ticked { counted }
import ./models/wide { least_cost }
import ./samples { catalog_allowing, catalog_from, catalog_of }
import ./sections { Section }

fn arrange_all(rows: [Str], width: Size = 100, work: Int = 1_000_000) -> Arrangement {
  var budget = Budget(work)
  everything = List.filled_by(rows.size, id => Size(id))
  arrange(catalog_of("goals: g", rows), everything, BitSet.new(), width, edit budget)
}

expect arrange_all([]) == Arrangement { order: [], stints: 0, fewest_stints: 0 }

test "a book is put off until it can be read in one go" {
  expect arrange_all(["A 1 >a", "A 1 a,b>g", "B 1 >b"])
    == Arrangement { order: [2, 0, 1], stints: 2, fewest_stints: 2 }
}

test "a book is returned to when it has to be" {
  expect arrange_all(["A 1 >a", "A 1 b>g", "B 1 a>b"])
    == Arrangement { order: [0, 2, 1], stints: 3, fewest_stints: 3 }
}

test "a narrow search may miss the best order, and doesn't claim to have found it" {
  // A offers more at first, but starting with B saves a stint.
  rows: List<Str> = ["A 1 >x", "A 1 >y", "A 1 b>a", "B 1 >b", "B 1 a>g"]
  expect arrange_all(rows) == Arrangement { order: [3, 0, 1, 2, 4], stints: 3, fewest_stints: 3 }

  narrow = Arrangement { order: [0, 1, 3, 2, 4], stints: 4, fewest_stints: 2 }
  expect arrange_all(rows, width: 1) == narrow
  expect arrange_all(rows, work: 0) == narrow
}

test "with no tick waiting, a look-up goes just before the first section that assumes it, or last" {
  // Steps 3 to 7 look up last, x, end, y and z.
  rows: List<Str> = ["A 1 >a", "A 1 y,a,x>b", "B 1 b,x,z>g"]
  catalog = catalog_allowing(1, "goals: last, x, end, g", rows)
  var budget = Budget(1_000)
  expect arrange(catalog, [7, 6, 5, 4, 3, 2, 1, 0], BitSet.new(), 100, edit budget)
    == Arrangement { order: [0, 4, 6, 1, 7, 2, 3, 5], stints: 2, fewest_stints: 2 }
}

// Three chains of sections wander among the notations. Each section is the only teacher of a goal,
// so only the order is left to choose.
fn tangled_shelf(seed: u32) -> WrittenCatalog {
  var rng = random.new(seed)
  ideas = List.filled_by(24, idea => Size(idea))
  sections = ideas.map(idea => Section {
    book: "",
    title: "",
    notation: rng.below(4),
    pages: 1,
    assumes: if idea < 3 { [] } else { [Size(idea - 3)] },
    teaches: [idea],
  })

  WrittenCatalog {
    ideas: ideas.map(idea => "{idea}"),
    notations: ["A", "B", "C", "D"],
    sections,
    listed_as_known: [],
    goals: ideas,
  }
}

test "however often the search is narrowed, no order has fewer stints than it says" {
  set_time_limit(120s)
  for seed in 0..300 {
    shelf = tangled_shelf(u32(seed))
    catalog = catalog_from(shelf)
    everything = List.filled_by(catalog.sections.size, id => Size(id))
    fewest = least_cost(counted(shelf), 1) - everything.size + 1
    for width in [Size(1), 2, 3, 1_000] {
      var budget = Budget(1_000_000)
      found = arrange(catalog, everything, BitSet.new(), width, edit budget)
      expect found.stints == cost_of(shelf.sections, found.order, 1) - everything.size + 1
      expect found.fewest_stints <= fewest <= found.stints
      if width == 1_000 { expect found.fewest_stints == found.stints }
    }
  }
}
