// Tells the student where her names may not have been read as she meant them.
import bitset { BitSet }
import ./catalog { Catalog, IdeaId, Spelling }
import ./study { add_all }

// Each warning is one line.
pub fn find_warnings(catalog: Catalog) -> List<Text> uses nothing {
  claim every spellings in catalog.spellings {
    if spellings.size > 1 { result.has(warning("taken as one idea", spellings)) }
  }

  var warnings = catalog.spellings
    .filter(spellings => spellings.size > 1)
    .map(spellings => warning("taken as one idea", spellings))
  unmatched = unmatched_ideas(catalog).map(idea => catalog.spellings[idea][0])
  if not unmatched.is_empty() {
    warnings.push(warning("known, but named nowhere else", unmatched))
  }

  warnings
}

// The known ideas that no goal or section names, in the file's order.
fn unmatched_ideas(catalog: Catalog) -> List<IdeaId> {
  claim every idea: IdeaId {
    result.has(idea)
      == (catalog.known.has(idea)
        and not catalog.goals.has(idea)
        and every section in catalog.sections {
          not section.assumes.has(idea) and not section.teaches.has(idea)
        })
  }

  var named = BitSet.of(catalog.goals)
  for section in catalog.sections {
    add_all(edit named, section.assumes)
    add_all(edit named, section.teaches)
  }

  catalog.known.filter(idea => not named.has(idea))
}

fn warning(label: Str, spellings: [Spelling]) -> Text {
  places = spellings.map(spelling => "{spelling.text} (line {spelling.line})")
  "reading-path: warning: {label}: {places.join(", ")}"
}
