// Words the results for the student.
import ./catalog { Catalog, IdeaId, Section }
import ./gaps { Gap }

// Goals come first, since those are the gaps that she has to close.
pub fn describe_gaps(catalog: Catalog, gaps: [Gap]) -> Text {
  goals = Set.of(catalog.goals)
  var text = "Out of reach\n"
  for gap in gaps.sorted_by(gap => not goals.has(gap.idea)) {
    label = if goals.has(gap.idea) { " (a goal)" } else { "" }
    text.add("  {catalog.ideas[gap.idea]}{label}: {reason_for(gap)}\n")
    for obstacle in gap.obstacles {
      section = catalog.sections[obstacle.section]
      text.add("    {cite(section)} assumes {idea_names(catalog, obstacle.missing)}\n")
    }
  }

  text
}

fn reason_for(gap: Gap) -> Str {
  if gap.obstacles.is_empty() { return "no section teaches it" }
  if gap.is_circular {
    "its explanation goes in a circle"
  } else {
    "it rests on ideas that are out of reach"
  }
}

fn cite(section: Section) -> Text { "{section.book}: {section.title}" }

fn idea_names(catalog: Catalog, ideas: [IdeaId]) -> Text {
  ideas.map(idea => catalog.ideas[idea]).join(", ")
}
