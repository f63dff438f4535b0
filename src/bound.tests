import ./samples { catalog_of }

// `decided` has a character for each section: + if it's chosen, - if it's dropped, or else ?.
fn bound_of(header: Str, rows: [Str], decided: Str) -> Bound? {
  catalog = catalog_of(header, rows)
  decisions = decided.bytes.map(mark => match mark {
    '+' => Decision.chosen
    '-' => Decision.dropped
    else => Decision.undecided
  })

  var budget = Budget(1_000_000)
  find_bound(Task(catalog, 10), decisions, 10, edit budget)
}

test "the bound has the cheaper treatment, and the other costs the difference more" {
  expect bound_of("goals: g", ["A 3 >g", "A 8 >g"], "??") == Bound { cost: 3, surcharges: [0, 5] }
  expect bound_of("goals: g", ["A 3 >g", "A 8 >g"], "-?")?.cost == 8
}

test "shared background is counted once" {
  expect bound_of("goals: g, h", ["A 20 >a", "A 2 a>g", "A 3 a>h"], "???")?.cost == 25
}

test "a circle has to be entered from outside" {
  rows: List<Str> = ["A 1 b>a", "A 1 a>b", "A 50 >b"]
  expect bound_of("goals: a", rows, "++?")?.cost == 52
  expect bound_of("goals: a", rows, "++-") is none
}

test "a change is charged once the chosen sections force it" {
  rows: List<Str> = ["A 1 >a", "A 1 b>g", "B 1 a>b"]
  expect bound_of("goals: g", rows, "???")?.cost == 3
  expect bound_of("goals: g", rows, "?++")?.cost == 13
  expect bound_of("goals: g", rows, "+++")?.cost == 23
}

test "an undecided section doesn't excuse a change by teaching what it assumes" {
  rows: List<Str> = ["A 1 >a", "A 1 b>g", "A 1 x>g", "A 1 b>b,x", "B 1 a>b"]
  expect bound_of("goals: g", rows, "++-?+")?.cost == 23
}
