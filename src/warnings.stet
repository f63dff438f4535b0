// Tells the student where her names may not have been read as she meant them.
import ./catalog { Catalog, Spelling }

// Each warning is one line.
pub fn find_warnings(catalog: Catalog) -> List<Text> uses nothing {
  claim every spellings in catalog.spellings {
    if spellings.size > 1 { result.has(warning("taken as one idea", spellings)) }
  }

  catalog.spellings
    .filter(spellings => spellings.size > 1)
    .map(spellings => warning("taken as one idea", spellings))
}

fn warning(label: Str, spellings: [Spelling]) -> Text {
  places = spellings.map(spelling => "{spelling.text} (line {spelling.line})")
  "reading-path: warning: {label}: {places.join(", ")}"
}
