// What the student has learned from the sections that she has ticked off.
import bitset { BitSet }
import ./catalog { Catalog }
import ./study { has_all }

// Adds what the ticked sections have taught her to what she knows.
pub fn count_ticks(take catalog: Catalog) -> Catalog uses nothing {
  var known = BitSet.of(catalog.known)
  loop {
    due = catalog.sections.filter(section => {
      section.is_ticked and has_all(known, section.assumes) and not has_all(known, section.teaches)
    })

    if due.is_empty() { return catalog }
    for section in due {
      for idea in section.teaches {
        if known.add(idea) { catalog.known.push(idea) }
      }
    }
  }
}
