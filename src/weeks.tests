fn weeks_of(lengths: [Pages], weekly_pages: Pages) -> List<List<Int>> {
  var weeks = List<List<Int>>()
  for portion in divide_into_weeks(lengths, weekly_pages) {
    weeks.grow_to(portion.week + 1, [])
    weeks[portion.week].push(portion.pages)
  }

  weeks
}

expect weeks_of([], 10).is_empty()
expect weeks_of([4, 6, 10], 10) == [[4, 6], [10]]
expect weeks_of([4, 7, 1], 10) == [[4], [7, 1]]
expect weeks_of([4, 23, 3], 10) == [[4, 6], [10], [7, 3]]
expect weeks_of([10, 11], 10) == [[10], [10], [1]]

type FewPages = Int where 1 <= it <= 30

test "no week is empty, and only a section that's longer than a week is split" (
  lengths: List<FewPages>,
  weekly_pages: FewPages,
) {
  pages = lengths.map(length => Pages(length))
  expect weeks_of(pages, weekly_pages).all(week => not week.is_empty())

  var done = List.filled(lengths.size, 0)
  for portion in divide_into_weeks(pages, weekly_pages) {
    length = lengths[portion.step]
    expect portion.pages == length or (length > weekly_pages and portion.pages > 0)
    expect portion.pages_before == done[portion.step]
    done[portion.step] += portion.pages
  }
}
