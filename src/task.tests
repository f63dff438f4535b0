import ./samples { catalog_of }

fn trimmed(header: Str, rows: [Str]) -> List<SectionId> {
  catalog = catalog_of(header, rows)
  var budget = Budget(1_000)
  Task(catalog, 0).trim(List.filled_by(rows.size, id => Size(id)), edit budget)
}

test "trimming drops a section even if the others have to be reordered without it" {
  expect trimmed("goals: g, h", ["A 1 >a", "A 1 a>g", "B 1 >a,h"]) == [1, 2]
}

test "trimming keeps the way into a circle" {
  expect trimmed("goals: a, b", ["A 1 b>a", "A 1 a>b", "B 9 >a"]) == [1, 2]
}

test "trimming drops the only teacher of something that she knows" {
  expect trimmed("goals: g\nknown: a", ["A 1 >a", "A 1 a>g"]) == [1]
}

test "a section is useful only if it can be read and could lead to a goal" {
  rows: List<Str> = ["A 1 k,a>g", "A 1 >a", "A 1 >k", "A 1 >aside", "A 1 typo>g", "A 1 g>g"]
  catalog = catalog_of("goals: g\nknown: k", rows)
  expect Task(catalog, 0).useful == [0, 1]
}
