// Words the results for the student.
import ./catalog { Catalog, IdeaId, Pages, Section }
import ./cost { change_at }
import ./gaps { Gap }
import ./plan { Plan }
import ./purposes { Purpose, find_purposes }
import ./weeks { Portion, divide_into_weeks }

pub fn describe(catalog: Catalog, plan: Plan, gaps: [Gap], weekly_pages: Pages) -> Text {
  var paragraphs: List<Text> = [describe_goals(catalog, gaps)]
  portions = divide_into_weeks(plan.order.map(id => catalog.sections[id].pages), weekly_pages)
  purposes = find_purposes(catalog, plan.order)
  weeks = portions.chunks_by(portion => portion.week)
  if not weeks.is_empty() { paragraphs[0].add(describe_totals(plan, weeks.size)) }

  for week in weeks {
    paragraphs.push(describe_week(catalog, plan, purposes, week))
  }

  if not gaps.is_empty() { paragraphs.push(describe_gaps(catalog, gaps)) }
  paragraphs.join("\n")
}

fn describe_goals(catalog: Catalog, gaps: [Gap]) -> Text {
  known = Set.of(catalog.known)
  missed = Set.of(gaps.map(gap => gap.idea))
  var text = ""
  for (label, goals) in [
    ("Goals to reach", catalog.goals.filter(goal => not known.has(goal) and not missed.has(goal))),
    ("Goals already known", catalog.goals.filter(goal => known.has(goal))),
    ("Goals out of reach", catalog.goals.filter(goal => missed.has(goal))),
  ] {
    if not goals.is_empty() { text.add("{label}: {idea_names(catalog, goals)}\n") }
  }

  text
}

fn describe_totals(plan: Plan, week_count: Int) -> Text {
  charge = if plan.changes == 0 {
    "no change of notation"
  } else {
    "{plan.changes.with_noun("change")} of notation at {plan.switch_cost.with_commas()}"
  }

  verdict = if plan.floor == plan.cost {
    "No list costs less."
  } else {
    "This is the cheapest list found. None costs less than {plan.floor.with_commas()}. --effort sets how long to search."
  }

  "Reading: {plan.order.size.with_noun("section")} in {week_count.with_noun("week")}\n"
    + "Cost: {plan.cost.with_commas()} ({plan.pages.with_noun("page")}, and {charge})\n{verdict}\n"
}

fn describe_week(catalog: Catalog, plan: Plan, purposes: [List<Purpose>], week: [Portion]) -> Text {
  number_width = "{plan.order.size}".size
  indent = " ".repeat(number_width + 6)
  var text = "Week {week[0].week + 1} ({week.sum(portion => portion.pages).with_noun("page")})\n"
  for portion in week {
    section = catalog.sections[plan.order[portion.step]]
    if portion.pages_before == 0 and change_at(catalog, plan.order, portion.step) is some(before) {
      text.add(
        "  -- Notation changes from {catalog.notations[before]} to {catalog.notations[section.notation]}\n"
      )
    }

    number = "{portion.step + 1}".pad_start(number_width)
    text.add("  {number}. {cite(section)} ({describe_portion(portion, section.pages)})\n")
    if portion.pages_before > 0 { continue }
    for purpose in purposes[portion.step] {
      text.add("{indent}{describe_purpose(catalog, purpose)}\n")
    }
  }

  text
}

fn describe_portion(portion: Portion, length: Pages) -> Text {
  if portion.pages == length { return length.with_noun("page") }
  which = if portion.pages_before == 0 {
    "first"
  } else if portion.pages_before + portion.pages == length {
    "last"
  } else {
    "next"
  }

  "{which} {portion.pages.with_commas()} of {length.with_noun("page")}"
}

fn describe_purpose(catalog: Catalog, purpose: Purpose) -> Text {
  var reasons = List<Text>()
  if purpose.is_goal { reasons.push("a goal") }
  if not purpose.needed_by.is_empty() {
    noun = if purpose.needed_by.size == 1 { "step" } else { "steps" }
    reasons.push("needed by {noun} {purpose.needed_by.map(at => "{at + 1}").join(", ")}")
  }

  "{catalog.ideas[purpose.idea]}: {reasons.join(", and ")}"
}

// Goals come first, since those are the gaps that she has to close.
pub fn describe_gaps(catalog: Catalog, gaps: [Gap]) -> Text {
  goals = Set.of(catalog.goals)
  var text = "Out of reach\n"
  for gap in gaps.sorted_by(gap => not goals.has(gap.idea)) {
    label = if goals.has(gap.idea) { " (a goal)" } else { "" }
    text.add("  {catalog.ideas[gap.idea]}{label}: {reason_for(gap)}\n")
    for obstacle in gap.obstacles {
      section = catalog.sections[obstacle.section]
      text.add("    {cite(section)} assumes {idea_names(catalog, obstacle.missing)}\n")
    }
  }

  text
}

fn reason_for(gap: Gap) -> Str {
  if gap.obstacles.is_empty() { return "no section teaches it" }
  if gap.is_circular {
    "its explanation goes in a circle"
  } else {
    "it rests on ideas that are out of reach"
  }
}

fn cite(section: Section) -> Text { "{section.book}: {section.title}" }

fn idea_names(catalog: Catalog, ideas: [IdeaId]) -> Text {
  ideas.map(idea => catalog.ideas[idea]).join(", ")
}
