// Divides the reading list into weeks.
import ./catalog { Catalog }
import ./sections { Pages, SectionId }

// What's read of one step in one week. Steps and weeks count from 0.
pub data Portion { step: Size, week: Size, pages_before: Size, pages: Size }

spec fn pages_in_week(portions: [Portion], week: Int) -> Int {
  portions.sum(portion => if portion.week == week { portion.pages } else { 0 })
}

spec fn pages_of_step(portions: [Portion], step: Int) -> Int {
  portions.sum(portion => if portion.step == step { portion.pages } else { 0 })
}

spec fn is_in_order(portions: [Portion]) -> Bool {
  every at in 1..portions.size {
    portions[at - 1].step <= portions[at].step and portions[at - 1].week <= portions[at].week
  }
}

// Each portion takes up its section where the last one left off, and only a long section is split.
spec fn are_parts(portions: [Portion], lengths: [Pages], weekly_pages: Int) -> Bool {
  every at, portion in portions {
    portion.step < lengths.size
      and portion.pages > 0
      and portion.pages_before == pages_of_step(portions[..at], portion.step)
      and (portion.pages == lengths[portion.step] or lengths[portion.step] > weekly_pages)
  }
}

spec fn skips_no_week(portions: [Portion]) -> Bool {
  every at, portion in portions {
    portion.week <= if at == 0 { 0 } else { portions[at - 1].week + 1 }
  }
}

// A week only ends when it's full, or when the next section fits in a week but not in what's left.
spec fn fills_weeks(portions: [Portion], lengths: [Pages], weekly_pages: Int) -> Bool {
  every at in 1..portions.size {
    room = weekly_pages - pages_in_week(portions[..at], portions[at - 1].week)
    length = lengths.get(portions[at].step) else 0
    portions[at].week == portions[at - 1].week or room == 0 or room < length <= weekly_pages
  }
}

// The report prints each run of portions under one heading.
proof fn runs_fit(portions: [Portion], weekly_pages: Int) {
  require every week: Size { pages_in_week(portions, week) <= weekly_pages }
  claim every run in portions.chunks_by(portion => portion.week) {
    run.sum(portion => portion.pages) <= weekly_pages
  }

  decreases portions.size

  if portions.chunks_by(portion => portion.week).first() is some(run) {
    rest = portions[run.size..]
    prove run == portions[..run.size]
    prove every portion in run { portion.week == portions[0].week }
    prove run.sum(portion => portion.pages) == pages_in_week(run, portions[0].week)
    prove every week: Size {
      pages_in_week(portions, week) == pages_in_week(run, week) + pages_in_week(rest, week)
    }

    runs_fit(rest, weekly_pages)
  }
}

pub fn schedule(catalog: Catalog, order: [SectionId], weekly_pages: Pages) -> List<Portion> {
  claim every week in result.chunks_by(portion => portion.week) {
    week.sum(portion => portion.pages) <= weekly_pages
  } by {
    runs_fit(result, weekly_pages)
  }

  claim every step, id in order { pages_of_step(result, step) == catalog.sections[id].pages }
  claim is_in_order(result) and skips_no_week(result)
  claim are_parts(result, order.map(id => catalog.sections[id].pages), weekly_pages)
  claim fills_weeks(result, order.map(id => catalog.sections[id].pages), weekly_pages)

  divide_into_weeks(order.map(id => catalog.sections[id].pages), weekly_pages)
}

// A section that could fit in a week is kept whole. A longer one starts in whatever room is left.
fn divide_into_weeks(lengths: [Pages], weekly_pages: Pages) -> List<Portion> {
  claim every week: Size { pages_in_week(result, week) <= weekly_pages }
  claim every step, length in lengths { pages_of_step(result, step) == length }
  claim is_in_order(result) and skips_no_week(result)
  claim are_parts(result, lengths, weekly_pages)
  claim fills_weeks(result, lengths, weekly_pages)

  var portions = List<Portion>(), week: Size = 0, filled: Size = 0
  for step, length in lengths {
    invariant filled <= weekly_pages and pages_in_week(portions, week) == filled

    invariant is_in_order(portions)
      and every portion in portions { portion.step <= step and portion.week <= week }

    var done: Size = 0
    while done < length {
      invariant done <= length
        and filled <= weekly_pages
        and pages_in_week(portions, week) == filled
      invariant every other: Size {
        pages_in_week(portions, other) <= if other <= week { weekly_pages } else { 0 }
      }

      invariant every other: Size {
        pages_of_step(portions, other)
          == if other < step { lengths[other] } else if other == step { done } else { 0 }
      }

      invariant is_in_order(portions)
        and every portion in portions { portion.step <= step and portion.week <= week }

      invariant are_parts(portions, lengths, weekly_pages) and skips_no_week(portions)
      invariant fills_weeks(portions, lengths, weekly_pages)
      invariant if portions.last() is some(last) {
        last.week == week
      } else {
        week == 0 and filled == 0
      }

      invariant done == 0 or done == length or length > weekly_pages

      room = weekly_pages - filled
      if room == 0 or room < length <= weekly_pages {
        week += 1
        filled = 0
      }

      pages = min(length - done, weekly_pages - filled)
      portions.push(Portion { step, week, pages_before: done, pages })
      done += pages
      filled += pages
    }
  }

  portions
}
