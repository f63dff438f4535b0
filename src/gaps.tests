import ./parse
import ./report
import ./samples { catalog_from, catalog_of, catalog_text }

fn names_of_gaps(header: Str, rows: [Str]) -> List<Text> {
  catalog = catalog_of(header, rows)
  find_gaps(catalog).map(gap => catalog.ideas[gap.idea])
}

test "a circle teaches nothing, unless something leads into it" {
  expect names_of_gaps("goals: a", ["A 1 a>a"]) == ["a"]
  expect names_of_gaps("goals: a", ["A 1 b>a", "B 1 a>b"]) == ["a", "b"]
  expect names_of_gaps("goals: a\nknown: b", ["A 1 b>a", "B 1 a>b"]).is_empty()
  expect names_of_gaps("goals: a", ["A 1 b>a", "B 1 a>b", "C 90 >b"]).is_empty()
}

test "a waiting tick reaches its ideas once all that it waits for is reached" {
  circle: List<Str> = ["A 1 b,c,skipped>a read", "A 1 a>b,c read"]
  expect names_of_gaps("goals: a", circle + ["B 1 >b"]) == ["a", "c", "skipped"]
  expect names_of_gaps("goals: a", circle + ["B 1 >b", "B 1 >c"]) == ["skipped"]
}

test "sections may be listed in any order" {
  expect names_of_gaps("goals: c", ["A 1 b>c", "A 1 a>b", "A 1 >a"]).is_empty()
}

test "each gap is explained, with the goals first" {
  text = catalog_text("known: k", ["A 1 k,typo>x", "A 1 c>b", "B 1 b>c", "B 1 b,x>g"])
  catalog = catalog_from(parse.read_catalog(text + "goals: g"))
  expect report.describe_gaps(catalog, find_gaps(catalog)) == """
    Out of reach
      g (a goal): it rests on ideas that are out of reach
        B: 3 assumes b, x
      typo: no section teaches it
      x: it rests on ideas that are out of reach
        A: 0 assumes typo
      c: its explanation goes in a circle
        B: 2 assumes b
      b: its explanation goes in a circle
        A: 1 assumes c

    """
}
