import ./samples { catalog_of }

fn known_after(header: Str, rows: [Str]) -> List<Text> {
  catalog = catalog_of(header, rows)
  catalog.known.map(idea => catalog.ideas[idea]).sorted()
}

test "she knows what her ticked sections teach, once each, in whatever order they're listed" {
  rows: List<Str> = ["A 1 b>c read", "A 1 a,k>b,k read", "A 1 >a,b read", "A 1 c>g"]
  expect known_after("goals: g\nknown: k", rows) == ["a", "b", "c", "k"]
}

test "ticked sections that explain each other teach nothing, until one idea is known" {
  circle: List<Str> = ["A 1 b>a,x read", "B 1 a>b read"]
  expect known_after("goals: a", circle).is_empty()
  expect known_after("goals: a", circle + ["C 1 >a,b"]).is_empty()
  expect known_after("goals: a\nlook up 5: b", circle).is_empty()
  expect known_after("goals: a\nknown: b", circle) == ["a", "b", "x"]
  expect known_after("goals: a", circle + ["C 1 >a read"]) == ["a", "b", "x"]
}

test "a tick counts though she skipped its background, which she still doesn't know" {
  source = each("B 1 >other", "B 1 >b", "B 1 typo>b")
  expect known_after("goals: a", ["A 1 b>a read", source]) == ["a"]
}

test "a ticked section doesn't teach what it assumes" {
  expect known_after("goals: a", ["A 1 a>a,x read"]) == ["x"]
}

test "ticking part of a circle doesn't break it, even if something leads into it" {
  circle: List<Str> = ["A 1 c>a read", "B 1 a>b", "B 1 b>c"]
  expect known_after("goals: a", circle).is_empty()
  expect known_after("goals: a", circle + [each("C 1 >b", "C 1 gap>c")]).is_empty()
  expect known_after("goals: a\nlook up 5: b", circle).is_empty()
}

test "only a known: line stops the way back" {
  circle: List<Str> = ["A 1 c>a read", "B 1 a>b", "B 1 b>c"]
  expect known_after("goals: a\nknown: b", circle) == ["a", "b"]
  expect known_after("goals: a", circle + ["C 1 >b read"]) == ["b"]
}

test "a tick that's only next to a circle counts" {
  circle: List<Str> = ["A 1 b>a read", "B 1 a>b read"]
  expect known_after("goals: a", circle + ["C 1 a>c read"]) == ["c"]
  expect known_after("goals: a", circle + ["C 1 skipped>b read"]) == ["a", "b"]
}

// Each is in the form of a row: the section, what it waits for and what it would teach.
fn waiting_after(header: Str, rows: [Str]) -> List<Text> {
  catalog = catalog_of(header, rows)
  catalog.waiting.ticks.map(tick => {
    awaits = tick.awaits.map(idea => catalog.ideas[idea]).join(",")
    teaches = tick.teaches.map(idea => catalog.ideas[idea]).join(",")
    "{tick.section} {awaits}>{teaches}"
  })
}

test "a tick waits for all its circular assumptions that she doesn't know, in their own order" {
  circle: List<Str> = ["A 1 d,skipped,c,b>a read", "A 1 a>b,c,d read"]
  expect waiting_after("goals: a, b, c, d", circle) == ["0 d,c,b>a", "1 a>b,c,d"]
  expect waiting_after("goals: a", circle + ["B 1 >c read"]) == ["0 d,b>a", "1 a>b,d"]
}

test "a tick with nothing new to teach doesn't wait" {
  expect waiting_after("goals: a", ["A 1 b>a read", "A 1 a>b", "B 1 >a read"]).is_empty()
}
