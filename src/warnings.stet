// Tells the student where her names or ticks may not have been taken as she meant them.
import ./catalog { Spelling, WrittenCatalog }
import ./idea_sets { IdeaId }
import ./sections { is_look_up }
import ./strays { named_ideas }
import ./waiting { WaitingTick }

// Each warning is one line.
pub fn find_warnings(written: WrittenCatalog) -> List<Text> uses nothing {
  claim every spellings in written.spellings {
    if spellings.size > 1 { result.has(warning("taken as one idea", spellings)) }
  }

  // Her known ideas are checked, and any that match nothing get their warning.
  claim if unmatched_warning(written, "known", written.listed_as_known) is some(line) {
    result.has(line)
  }

  var warnings = written.spellings
    .filter(spellings => spellings.size > 1)
    .map(spellings => warning("taken as one idea", spellings))
  to_look_up =
    written.sections.filter(section => section.is_look_up()).flat_map(section => section.teaches)
  if unmatched_warning(written, "known", written.listed_as_known) is some(line) {
    warnings.push(line)
  }

  if unmatched_warning(written, "to look up", to_look_up) is some(line) { warnings.push(line) }
  warnings
}

// One for each tick that waits, in the file's order.
pub fn tick_warnings(written: WrittenCatalog, waiting: [WaitingTick]) -> List<Text> uses nothing {
  claim every tick in waiting { result.has(tick_warning(written, tick)) }

  waiting.map(tick => tick_warning(written, tick))
}

fn tick_warning(written: WrittenCatalog, tick: WaitingTick) -> Text {
  section = written.sections[tick.section]
  awaited = tick.awaits.map(idea => written.ideas[idea]).join(", ")
  "reading-path: warning: ticked, but in a circle: {section.book}: {section.title} waits for {awaited}"
}

fn unmatched_warning(written: WrittenCatalog, label: Str, ideas: [IdeaId]) -> Text? {
  claim (result is none) == unmatched_ideas(written, ideas).is_empty()
  claim if result is some(line) {
    line == warning(
      "{label}, but named nowhere else",
      unmatched_ideas(written, ideas).sorted().map(idea => written.spellings[idea][0]),
    )
  }

  unmatched = unmatched_ideas(written, ideas).sorted().map(idea => written.spellings[idea][0])
  if unmatched.is_empty() { return none }
  warning("{label}, but named nowhere else", unmatched)
}

// Those of the ideas that no goal, and no section of a book, names.
fn unmatched_ideas(written: WrittenCatalog, ideas: [IdeaId]) -> List<IdeaId> {
  claim every idea: IdeaId {
    result.has(idea)
      == (ideas.has(idea) and not written.goals.has(idea) and every section in written.sections {
        is_look_up(section) or (not section.assumes.has(idea) and not section.teaches.has(idea))
      })
  }

  named = named_ideas(written.goals, written.sections)
  ideas.filter(idea => not named.has(idea))
}

fn warning(label: Str, spellings: [Spelling]) -> Text {
  places = spellings.map(spelling => "{spelling.text} (line {spelling.line})")
  "reading-path: warning: {label}: {places.join(", ")}"
}
