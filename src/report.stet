// Words the results for the student.
import ./catalog { Catalog, IdeaId, Section }
import ./gaps { Gap }
import ./plan { Plan }
import ./purposes { Purpose, find_purposes }

pub fn describe(catalog: Catalog, plan: Plan, gaps: [Gap]) -> Text {
  var paragraphs: List<Text> = [describe_goals(catalog, gaps)]
  if not plan.order.is_empty() { paragraphs.push(describe_steps(catalog, plan)) }
  if not gaps.is_empty() { paragraphs.push(describe_gaps(catalog, gaps)) }
  paragraphs.join("\n")
}

fn describe_goals(catalog: Catalog, gaps: [Gap]) -> Text {
  known = Set.of(catalog.known)
  missed = Set.of(gaps.map(gap => gap.idea))
  var text = ""
  for (label, goals) in [
    ("Goals to reach", catalog.goals.filter(goal => not known.has(goal) and not missed.has(goal))),
    ("Goals already known", catalog.goals.filter(goal => known.has(goal))),
    ("Goals out of reach", catalog.goals.filter(goal => missed.has(goal))),
  ] {
    if not goals.is_empty() { text.add("{label}: {idea_names(catalog, goals)}\n") }
  }

  text
}

fn describe_steps(catalog: Catalog, plan: Plan) -> Text {
  purposes = find_purposes(catalog, plan.order)
  var text = ""
  for at, id in plan.order {
    section = catalog.sections[id]
    text.add("  {at + 1}. {cite(section)} ({section.pages.with_noun("page")})\n")
    for purpose in purposes[at] { text.add("       {describe_purpose(catalog, purpose)}\n") }
  }

  text
}

fn describe_purpose(catalog: Catalog, purpose: Purpose) -> Text {
  var reasons = List<Text>()
  if purpose.is_goal { reasons.push("a goal") }
  if not purpose.needed_by.is_empty() {
    noun = if purpose.needed_by.size == 1 { "step" } else { "steps" }
    reasons.push("needed by {noun} {purpose.needed_by.map(at => "{at + 1}").join(", ")}")
  }

  "{catalog.ideas[purpose.idea]}: {reasons.join(", and ")}"
}

// Goals come first, since those are the gaps that she has to close.
pub fn describe_gaps(catalog: Catalog, gaps: [Gap]) -> Text {
  goals = Set.of(catalog.goals)
  var text = "Out of reach\n"
  for gap in gaps.sorted_by(gap => not goals.has(gap.idea)) {
    label = if goals.has(gap.idea) { " (a goal)" } else { "" }
    text.add("  {catalog.ideas[gap.idea]}{label}: {reason_for(gap)}\n")
    for obstacle in gap.obstacles {
      section = catalog.sections[obstacle.section]
      text.add("    {cite(section)} assumes {idea_names(catalog, obstacle.missing)}\n")
    }
  }

  text
}

fn reason_for(gap: Gap) -> Str {
  if gap.obstacles.is_empty() { return "no section teaches it" }
  if gap.is_circular {
    "its explanation goes in a circle"
  } else {
    "it rests on ideas that are out of reach"
  }
}

fn cite(section: Section) -> Text { "{section.book}: {section.title}" }

fn idea_names(catalog: Catalog, ideas: [IdeaId]) -> Text {
  ideas.map(idea => catalog.ideas[idea]).join(", ")
}
