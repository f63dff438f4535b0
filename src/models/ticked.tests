// A slow, plain version of what ticks teach. It calls nothing of the program's.
import ../catalog { WrittenCatalog }
import ../sections { Section }

// A shelf as the other models take it. She knows what her ticks teach before the list starts. A
// ticked section teaches only what's still new, and assumes only what it waits for.
pub data Counted {
  idea_count: Size,
  notation_count: Size,
  sections: List<Section>,
  known: List<Size>,
  goals: List<Size>,
}

pub fn counted(shelf: WrittenCatalog) -> Counted {
  var after = Counted {
    idea_count: shelf.ideas.size,
    notation_count: shelf.notations.size,
    sections: shelf.sections,
    known: shelf.listed_as_known,
    goals: shelf.goals,
  }

  for id, edit section in after.sections {
    if not section.is_ticked { continue }
    section.teaches = section.teaches.filter(idea => explains(shelf.sections[id], idea))
    section.assumes = section.assumes.filter(idea => leads_back(shelf, idea, id))
  }

  for _ in shelf.sections {
    for section in after.sections {
      if section.is_ticked and section.assumes.all(idea => after.known.has(idea)) {
        for idea in section.teaches { after.known.push_unique(idea) }
      }
    }
  }

  for edit section in after.sections {
    if not section.is_ticked { continue }
    section.teaches.retain(idea => not after.known.has(idea))
    if section.teaches.is_empty() { section.assumes = [] }
    section.assumes.retain(idea => not after.known.has(idea))
  }

  after
}

pub fn waiting_ticks(shelf: Counted) -> List<Section> {
  shelf.sections.filter(section => section.is_ticked and not section.assumes.is_empty())
}

pub fn is_waited_for(shelf: Counted, idea: Size) -> Bool {
  waiting_ticks(shelf).any(section => section.assumes.has(idea))
}

fn explains(section: Section, idea: Size) -> Bool {
  section.teaches.has(idea) and not section.assumes.has(idea)
}

// Goes from an idea to any section that teaches it, then to what that assumes, and so on.
fn leads_back(shelf: WrittenCatalog, first: Size, start: Int) -> Bool {
  var beneath: List<Size> = [first], next = 0
  while next < beneath.size {
    idea = copy beneath[next]
    next += 1
    if shelf.listed_as_known.has(idea) { continue }
    for id, section in shelf.sections {
      if not explains(section, idea) { continue }
      if id == start { return true }
      for assumed in section.assumes { beneath.push_unique(assumed) }
    }
  }

  false
}
