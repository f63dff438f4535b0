// Tells the student where her names or ticks may not have been taken as she meant them.
import ./catalog { Catalog, Spelling }
import ./idea_sets { IdeaId }
import ./strays { named_ideas }
import ./waiting { WaitingTick }

// Each warning is one line.
pub fn find_warnings(catalog: Catalog) -> List<Text> uses nothing {
  claim every spellings in catalog.spellings {
    if spellings.size > 1 { result.has(warning("taken as one idea", spellings)) }
  }

  // Her known ideas are checked, and any that match nothing get their warning.
  claim if unmatched_warning(catalog, "known", catalog.known) is some(line) { result.has(line) }

  var warnings = catalog.spellings
    .filter(spellings => spellings.size > 1)
    .map(spellings => warning("taken as one idea", spellings))
  to_look_up =
    catalog.sections.filter(section => section.is_look_up()).flat_map(section => section.teaches)
  if unmatched_warning(catalog, "known", catalog.known) is some(line) { warnings.push(line) }
  if unmatched_warning(catalog, "to look up", to_look_up) is some(line) { warnings.push(line) }
  warnings
}

// One for each tick that waits, in the file's order.
pub fn tick_warnings(catalog: Catalog) -> List<Text> uses nothing {
  claim every tick in catalog.waiting.ticks { result.has(tick_warning(catalog, tick)) }

  catalog.waiting.ticks.map(tick => tick_warning(catalog, tick))
}

fn tick_warning(catalog: Catalog, tick: WaitingTick) -> Text {
  section = catalog.sections[tick.section]
  awaited = tick.awaits.map(idea => catalog.ideas[idea]).join(", ")
  "reading-path: warning: ticked, but in a circle: {section.book}: {section.title} waits for {awaited}"
}

fn unmatched_warning(catalog: Catalog, label: Str, ideas: [IdeaId]) -> Text? {
  claim (result is none) == unmatched_ideas(catalog, ideas).is_empty()
  claim if result is some(line) {
    line == warning(
      "{label}, but named nowhere else",
      unmatched_ideas(catalog, ideas).sorted().map(idea => catalog.spellings[idea][0]),
    )
  }

  unmatched = unmatched_ideas(catalog, ideas).sorted().map(idea => catalog.spellings[idea][0])
  if unmatched.is_empty() { return none }
  warning("{label}, but named nowhere else", unmatched)
}

// Those of the ideas that no goal, and no section of a book, names.
fn unmatched_ideas(catalog: Catalog, ideas: [IdeaId]) -> List<IdeaId> {
  claim every idea: IdeaId {
    result.has(idea)
      == (ideas.has(idea) and not catalog.goals.has(idea) and every section in catalog.sections {
        section.notation is none
          or (not section.assumes.has(idea) and not section.teaches.has(idea))
      })
  }

  named = named_ideas(catalog)
  ideas.filter(idea => not named.has(idea))
}

fn warning(label: Str, spellings: [Spelling]) -> Text {
  places = spellings.map(spelling => "{spelling.text} (line {spelling.line})")
  "reading-path: warning: {label}: {places.join(", ")}"
}
