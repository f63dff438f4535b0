// Shelves with ticks, and a slow, plain version of what they've taught. It calls nothing of the
// program's.
import random
import ./catalog { Catalog, Section }
import ./model { ideas_from }

// Ticks from a few of the books' sections to nearly all.
pub fn with_ticks(take shelf: Catalog, seed: u32) -> Catalog {
  var rng = random.new(seed)
  share = 0.1 + 0.8 * rng.float()
  for edit section in shelf.sections {
    section.is_ticked = section.notation is not none and rng.chance(share)
  }

  shelf
}

// Copies the ideas of one ticked section at a time onto the known: line, unless it's in a circle.
pub fn copied_by_hand(take shelf: Catalog) -> Catalog {
  while waiting_ticks(shelf).find_where(section => circular_assumptions(shelf, section).is_empty())
      is some(at) {
    section = waiting_ticks(shelf).remove(at)
    shelf.known.extend(section.teaches.filter(idea => adds(shelf, section, idea)))
  }

  shelf
}

pub fn waiting_ticks(shelf: Catalog) -> List<Section> {
  shelf.sections.filter(section => {
    section.is_ticked and section.teaches.any(idea => adds(shelf, section, idea))
  })
}

fn adds(shelf: Catalog, section: Section, idea: Size) -> Bool {
  section.teaches.has(idea) and not section.assumes.has(idea) and not shelf.known.has(idea)
}

pub fn circular_assumptions(shelf: Catalog, section: Section) -> List<Size> {
  section.assumes.filter(assumed => comes_round(shelf, assumed, section))
}

// Follows an idea back through its teachers, to see whether that leads to the section.
fn comes_round(shelf: Catalog, first: Size, start: Section) -> Bool {
  untaught = List
    .filled_by(shelf.ideas.size, idea => Size(idea))
    .filter(idea => not shelf.sections.any(section => section.teaches.has(idea)))
  unread = shelf.sections.filter(section => not section.is_ticked)
  has_way_in = ideas_from(Catalog { ..shelf, known: shelf.known + untaught }, unread)

  var beneath: List<Size> = [first], next = 0
  while next < beneath.size {
    idea = copy beneath[next]
    next += 1
    if adds(shelf, start, idea) { return true }
    for section in shelf.sections {
      if adds(shelf, section, idea) and (section.is_ticked or not has_way_in.has(idea)) {
        for assumed in section.assumes { beneath.push_unique(assumed) }
      }
    }
  }

  false
}
