import ./after_look_ups { after_look_ups }
import ./samples { catalog_of }

test "the goals rest on what a tick waits for, whatever notation the tick is in" {
  rows: List<Str> = ["A 7 >b", "A 2 a>g", "A 9 >skipped", "B 1 b,skipped>a read", "B 1 a>b read"]
  expect shortest_rival(catalog_of("goals: g", rows)) == Rival { sections: [0, 1], pages: 9 }
}

test "what a tick teaches after the look-ups is known too" {
  rows: List<Str> = ["A 7 b>a", "A 2 a>g", "B 1 b>a read", "B 1 a>b read"]
  catalog = catalog_of("goals: g\nlook up 1: b", rows)
  expect shortest_rival(after_look_ups(catalog, [4])) == Rival { sections: [1], pages: 2 }
}
