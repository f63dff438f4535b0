import ./samples { catalog_of }

fn known_after(header: Str, rows: [Str]) -> List<Text> {
  catalog = count_ticks(catalog_of(header, rows))
  catalog.known.map(idea => catalog.ideas[idea]).sorted()
}

test "she knows what her ticked sections teach, once each, in whatever order they're listed" {
  rows: List<Str> = ["A 1 b>c read", "A 1 a,k>b,k read", "A 1 >a,b read", "A 1 c>g"]
  expect known_after("goals: g\nknown: k", rows) == ["a", "b", "c", "k"]
}

test "ticked sections that explain each other teach nothing, until one idea is known" {
  circle: List<Str> = ["A 1 b>a,x read", "B 1 a>b read"]
  expect known_after("goals: a", circle).is_empty()
  expect known_after("goals: a", circle + ["C 1 >a,b"]).is_empty()
  expect known_after("goals: a\nlook up 5: b", circle).is_empty()
  expect known_after("goals: a\nknown: b", circle) == ["a", "b", "x"]
  expect known_after("goals: a", circle + ["C 1 >a read"]) == ["a", "b", "x"]
}

test "a tick counts though she skipped its background, which she still doesn't know" {
  source = each("B 1 >other", "B 1 >b", "B 1 typo>b")
  expect known_after("goals: a", ["A 1 b>a read", source]) == ["a"]
}

test "a ticked section doesn't teach what it assumes" {
  expect known_after("goals: a", ["A 1 a>a,x read"]) == ["x"]
}

test "ticking part of a circle doesn't break it, unless something leads into it" {
  circle: List<Str> = ["A 1 c>a read", "B 1 a>b", "B 1 b>c"]
  expect known_after("goals: a", circle).is_empty()
  expect known_after("goals: a", circle + [each("C 1 >b", "C 1 gap>c")]) == ["a"]
  expect known_after("goals: a\nlook up 5: b", circle) == ["a"]
}

test "a tick that's only next to a circle counts" {
  circle: List<Str> = ["A 1 b>a read", "B 1 a>b read"]
  expect known_after("goals: a", circle + ["C 1 a>c read"]) == ["c"]
  expect known_after("goals: a", circle + ["C 1 skipped>b read"]) == ["a", "b"]
}

fn taught_after(header: Str, rows: [Str]) -> List<Text> {
  catalog = credit_ways_in(count_ticks(catalog_of(header, rows)))
  catalog.sections
    .filter(section => not section.is_ticked)
    .map(section => section.teaches.map(idea => catalog.ideas[idea]).join(","))
}

test "a way into a ticked circle is credited with just the ideas that have no other" {
  circle: List<Str> = ["A 1 c>a,x read", "A 1 a>b read", "A 1 b,skipped>c read"]
  expect taught_after("goals: a", circle + ["B 1 >a", "B 1 >x", "B 1 gap>a"]) == ["a,b,c", "x", "a"]
}

test "a ticked section waits for all that it assumes of its circle" {
  circle: List<Str> = ["A 1 b,c>a read", "A 1 a>b,c read"]
  expect taught_after("goals: a", circle + ["B 1 >b"]) == ["b"]
  expect taught_after("goals: a", circle + ["B 1 >b", "B 1 >c"]) == ["b,a", "c,a"]
  expect taught_after("goals: a\nlook up 1: c", circle + ["B 1 >b"]) == ["b", "c,a"]
}
