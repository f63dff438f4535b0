// Tells the student where her names or ticks may not have been taken as she meant them.
import ./catalog { Spelling, WrittenCatalog }
import ./idea_sets { IdeaId }
import ./strays { strays_among }
import ./waiting { WaitingTick }

// Each warning is one line. Those about ticks come last, in the file's order.
pub fn find_warnings(written: WrittenCatalog, waiting: [WaitingTick]) -> List<Text> uses nothing {
  claim every spellings in written.spellings {
    if spellings.size > 1 { result.has(spelling_warning(spellings)) }
  }

  // Her known ideas are checked, and any that are strays get their warning.
  claim if stray_warning(written, "known", written.listed_as_known) is some(line) {
    result.has(line)
  }

  claim every tick in waiting { result.has(tick_warning(written, tick)) }

  var warnings = written.spellings
    .filter(spellings => spellings.size > 1)
    .map(spellings => spelling_warning(spellings))
  to_look_up =
    written.sections.filter(section => section.is_look_up()).flat_map(section => section.teaches)
  if stray_warning(written, "known", written.listed_as_known) is some(line) { warnings.push(line) }
  if stray_warning(written, "to look up", to_look_up) is some(line) { warnings.push(line) }
  warnings.append(waiting.map(tick => tick_warning(written, tick)))
  warnings
}

fn spelling_warning(spellings: [Spelling]) -> Text {
  warning("taken as one idea", list_with_lines(spellings))
}

fn stray_warning(written: WrittenCatalog, label: Str, ideas: [IdeaId]) -> Text? {
  claim (result is none) == strays_among(written, ideas).is_empty()
  claim if result is some(line) {
    line == warning(
      "{label}, but named nowhere else",
      list_with_lines(
        strays_among(written, ideas).sorted().map(idea => written.spellings[idea][0])
      ),
    )
  }

  strays = strays_among(written, ideas).sorted().map(idea => written.spellings[idea][0])
  if strays.is_empty() { return none }
  warning("{label}, but named nowhere else", list_with_lines(strays))
}

fn tick_warning(written: WrittenCatalog, tick: WaitingTick) -> Text {
  section = written.sections[tick.section]
  awaited = tick.awaits.map(idea => written.ideas[idea]).join(", ")
  warning("ticked, but in a circle", "{section.book}: {section.title} waits for {awaited}")
}

fn list_with_lines(spellings: [Spelling]) -> Text {
  spellings.map(spelling => "{spelling.text} (line {spelling.line})").join(", ")
}

fn warning(label: Str, details: Str) -> Text { "reading-path: warning: {label}: {details}" }
