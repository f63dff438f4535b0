import ./samples { catalog_of }

fn known_after(header: Str, rows: [Str]) -> List<Text> {
  catalog = count_ticks(catalog_of(header, rows))
  catalog.known.map(idea => catalog.ideas[idea]).sorted()
}

test "she knows what her ticked sections teach, once each, in whatever order they're listed" {
  rows: List<Str> = ["A 1 b>c read", "A 1 a,k>b,k read", "A 1 >a,b read", "A 1 c>g"]
  expect known_after("goals: g\nknown: k", rows) == ["a", "b", "c", "k"]
}

test "ticked sections that explain each other teach nothing, until one idea is known" {
  circle: List<Str> = ["A 1 b>a,x read", "B 1 a>b read"]
  expect known_after("goals: a", circle).is_empty()
  expect known_after("goals: a", circle + ["C 1 >a,b"]).is_empty()
  expect known_after("goals: a\nlook up 5: b", circle).is_empty()
  expect known_after("goals: a\nknown: b", circle) == ["a", "b", "x"]
  expect known_after("goals: a", circle + ["C 1 >a read"]) == ["a", "b", "x"]
}
