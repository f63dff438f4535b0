import ./samples { catalog_of }

fn arrange_all(rows: [Str], width: Size = 100, work: Int = 1_000_000) -> Arrangement {
  var budget = Budget(work)
  everything = List.filled_by(rows.size, id => Size(id))
  arrange(catalog_of("goals: g", rows), everything, BitSet.new(), width, edit budget)
}

expect arrange_all([]) == Arrangement { order: [], stints: 0, fewest_stints: 0 }

test "a book is put off until it can be read in one go" {
  expect arrange_all(["A 1 >a", "A 1 a,b>g", "B 1 >b"])
    == Arrangement { order: [2, 0, 1], stints: 2, fewest_stints: 2 }
}

test "a book is returned to when it has to be" {
  expect arrange_all(["A 1 >a", "A 1 b>g", "B 1 a>b"])
    == Arrangement { order: [0, 2, 1], stints: 3, fewest_stints: 3 }
}

test "a narrow search may miss the best order, and doesn't claim to have found it" {
  // A offers more at first, but starting with B saves a stint.
  rows: List<Str> = ["A 1 >x", "A 1 >y", "A 1 b>a", "B 1 >b", "B 1 a>g"]
  expect arrange_all(rows) == Arrangement { order: [3, 0, 1, 2, 4], stints: 3, fewest_stints: 3 }

  narrow = Arrangement { order: [0, 1, 3, 2, 4], stints: 4, fewest_stints: 2 }
  expect arrange_all(rows, width: 1) == narrow
  expect arrange_all(rows, work: 0) == narrow
}
