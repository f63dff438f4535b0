// A slow, plain version of what ticks teach. It calls nothing of the program's.
import ../catalog { Catalog }
import ../sections { Section }

// The shelf as the other models take it. She knows what her ticks teach before the list starts. A
// ticked section teaches only what's still new, and assumes only what it waits for.
pub fn counted(shelf: Catalog) -> Catalog {
  var after = copy shelf
  for id, edit section in after.sections {
    if not section.is_ticked { continue }
    section.teaches = section.teaches.filter(idea => explains(shelf.sections[id], idea))
    section.assumes = section.assumes.filter(idea => leads_back(shelf, idea, id))
  }

  for _ in shelf.sections {
    for section in after.sections {
      if section.is_ticked and section.assumes.all(idea => after.known.has(idea)) {
        for idea in section.teaches { after.known.push_unique(idea) }
      }
    }
  }

  for edit section in after.sections {
    if not section.is_ticked { continue }
    section.teaches.retain(idea => not after.known.has(idea))
    if section.teaches.is_empty() { section.assumes = [] }
    section.assumes.retain(idea => not after.known.has(idea))
  }

  after
}

// The shelf has to have been counted.
pub fn waiting_ticks(shelf: Catalog) -> List<Section> {
  shelf.sections.filter(section => section.is_ticked and not section.assumes.is_empty())
}

pub fn is_waited_for(shelf: Catalog, idea: Size) -> Bool {
  waiting_ticks(shelf).any(section => section.assumes.has(idea))
}

fn explains(section: Section, idea: Size) -> Bool {
  section.teaches.has(idea) and not section.assumes.has(idea)
}

// Goes from an idea to any section that teaches it, then to what that assumes, and so on.
fn leads_back(shelf: Catalog, first: Size, start: Int) -> Bool {
  var beneath: List<Size> = [first], next = 0
  while next < beneath.size {
    idea = copy beneath[next]
    next += 1
    if shelf.known.has(idea) { continue }
    for id, section in shelf.sections {
      if not explains(section, idea) { continue }
      if id == start { return true }
      for assumed in section.assumes { beneath.push_unique(assumed) }
    }
  }

  false
}
