// Words the results for the student.
import ./after_look_ups { look_up_ideas }
import ./catalog { Catalog }
import ./cost { change_at }
import ./gaps { Gap, is_reachable }
import ./gaps_left { are_gaps_left }
import ./idea_sets { IdeaId }
import ./plan { Plan, is_sound }
import ./purposes { Purpose, find_purposes }
import ./sections { Pages, SectionId }
import ./weeks { Portion, schedule }
import ./wording

pub fn describe(catalog: Catalog, plan: Plan, gaps: [Gap], weekly_pages: Pages) -> Text
    uses nothing {
  require every goal in catalog.goals { goal < catalog.ideas.size }
  proved require is_sound(catalog, plan), are_gaps_left(catalog, plan.order, gaps)
  claim result == wording.report_text(
    catalog,
    plan,
    find_purposes(catalog, plan.order),
    schedule(catalog, plan.order, weekly_pages),
    gaps,
  )

  portions = schedule(catalog, plan.order, weekly_pages)
  purposes = find_purposes(catalog, plan.order)
  weeks = portions.chunks_by(portion => portion.week)
  totals = if weeks.is_empty() { "" } else { describe_totals(catalog, plan, weeks.size) }
  ending = if gaps.is_empty() { "" } else { "\n" + describe_gaps(catalog, gaps) }
  describe_goals(catalog, gaps)
    + describe_ticks(catalog)
    + list_ideas(catalog, "To look up", look_up_ideas(catalog, plan.order))
    + totals
    + describe_weeks(catalog, plan.order, purposes, weeks)
    + ending
}

fn describe_goals(catalog: Catalog, gaps: [Gap]) -> Text {
  require every goal in catalog.goals { goal < catalog.ideas.size }
  proved require every goal in catalog.goals {
    (any gap in gaps { gap.idea == goal }) == not is_reachable(catalog, goal)
  }

  claim result == wording.goal_lines(catalog)

  known = Set.of(catalog.known)
  out_of_reach = Set.of(gaps.map(gap => gap.idea))
  prove every goal in catalog.goals { out_of_reach.has(goal) == not is_reachable(catalog, goal) }
  goals = catalog.goals
  to_reach = goals.filter(goal => not out_of_reach.has(goal) and not known.has(goal))
  already_known = goals.filter(goal => known.has(goal))
  missed = goals.filter(goal => out_of_reach.has(goal))
  prove to_reach
    == goals.filter(goal => is_reachable(catalog, goal) and not catalog.known.has(goal))
  prove already_known == goals.filter(goal => catalog.known.has(goal))
  prove missed == goals.filter(goal => not is_reachable(catalog, goal))
  list_ideas(catalog, "Goals to reach", to_reach)
    + list_ideas(catalog, "Goals already known", already_known)
    + list_ideas(catalog, "Goals out of reach", missed)
}

fn describe_ticks(catalog: Catalog) -> Text {
  claim result == wording.tick_line(catalog)

  count = catalog.sections.count(section => section.is_ticked)
  if count == 0 { return "" }
  pages = catalog.sections.sum(section => if section.is_ticked { Int(section.pages) } else { 0 })
  "Already read: {count.with_noun("section")} ({pages.with_noun("page")})\n"
}

fn list_ideas(catalog: Catalog, label: Str, ideas: [IdeaId]) -> Text {
  claim result == wording.idea_line(catalog, label, ideas)

  if ideas.is_empty() { "" } else { "{label}: {idea_names(catalog, ideas)}\n" }
}

fn describe_totals(catalog: Catalog, plan: Plan, week_count: Int) -> Text {
  proved require is_sound(catalog, plan)
  claim result == wording.total_lines(catalog, plan, week_count)

  charge = if plan.changes == 0 {
    "no change of notation"
  } else {
    "{plan.changes.with_noun("change")} of notation at {plan.switch_cost.with_commas()}"
  }

  verdict = if plan.floor == plan.cost {
    "No list costs less."
  } else {
    "This is the cheapest list found. None costs less than {plan.floor.with_commas()}. --effort sets how long to search."
  }

  look_ups = plan.order.count(id => catalog.sections[id].is_look_up())
  sections = (plan.order.size - look_ups).with_noun("section")
  steps = if look_ups == 0 { sections } else { "{sections} and {look_ups.with_noun("look-up")}" }
  "Reading: {steps} in {week_count.with_noun("week")}\n"
    + "Cost: {plan.cost.with_commas()} ({plan.pages.with_noun("page")}, and {charge})\n{verdict}\n"
}

fn describe_weeks(
  catalog: Catalog,
  order: [SectionId],
  purposes: [List<Purpose>],
  weeks: [[Portion]],
) -> Text {
  claim result == weeks.flat_map(week => "\n" + wording.week_lines(catalog, order, purposes, week))

  var text = ""
  for week in weeks {
    text.add("\n" + describe_week(catalog, order, purposes, week))
  }

  text
}

fn describe_week(
  catalog: Catalog,
  order: [SectionId],
  purposes: [List<Purpose>],
  week: [Portion],
) -> Text {
  claim result == wording.week_lines(catalog, order, purposes, week)

  var text = "Week {week[0].week + 1} ({week.sum(portion => portion.pages).with_noun("page")})\n"
  for portion in week { text.add(describe_step(catalog, order, purposes, portion)) }
  text
}

fn describe_step(
  catalog: Catalog,
  order: [SectionId],
  purposes: [List<Purpose>],
  portion: Portion,
) -> Text {
  claim result == wording.step_lines(catalog, order, purposes, portion)

  id = order[portion.step]
  section = catalog.sections[id]
  var text = ""
  if portion.pages_before == 0
      and change_at(catalog, order, portion.step) is some(before)
      and section.notation is some(own) {
    text.add("  -- Notation changes from {catalog.notations[before]} to {catalog.notations[own]}\n")
  }

  number_width = "{order.size}".size
  number = "{portion.step + 1}".pad_start(number_width)
  text.add("  {number}. {cite(catalog, id)} ({describe_portion(portion, section.pages)})\n")
  if portion.pages_before > 0 { return text }
  indent = " ".repeat(number_width + 6)
  for purpose in purposes[portion.step] {
    text.add("{indent}{describe_purpose(catalog, purpose)}\n")
  }

  text
}

fn describe_portion(portion: Portion, length: Pages) -> Text {
  claim result == wording.part(portion, length)

  if portion.pages == length { return length.with_noun("page") }
  which = if portion.pages_before == 0 {
    "first"
  } else if portion.pages_before + portion.pages == length {
    "last"
  } else {
    "next"
  }

  "{which} {portion.pages.with_commas()} of {length.with_noun("page")}"
}

fn describe_purpose(catalog: Catalog, purpose: Purpose) -> Text {
  claim result == wording.purpose_text(catalog, purpose)

  var reasons = List<Text>()
  if purpose.is_goal { reasons.push("a goal") }
  if not purpose.needed_by.is_empty() {
    noun = if purpose.needed_by.size == 1 { "step" } else { "steps" }
    reasons.push("needed by {noun} {purpose.needed_by.map(at => "{at + 1}").join(", ")}")
  }

  if purpose.is_awaited { reasons.push("needed by a ticked section") }
  "{catalog.ideas[purpose.idea]}: {reasons.join(", and ")}"
}

// Goals come first, since those are the gaps that she has to close.
pub fn describe_gaps(catalog: Catalog, gaps: [Gap]) -> Text {
  claim result == wording.gap_lines(catalog, gaps)

  goals = Set.of(catalog.goals)
  missed_goals = gaps.filter(gap => goals.has(gap.idea))
  others = gaps.filter(gap => not goals.has(gap.idea))
  prove missed_goals == gaps.filter(gap => catalog.goals.has(gap.idea))
  prove others == gaps.filter(gap => not catalog.goals.has(gap.idea))
  "Out of reach\n" + list_gaps(catalog, missed_goals, " (a goal)") + list_gaps(catalog, others, "")
}

fn list_gaps(catalog: Catalog, gaps: [Gap], label: Str) -> Text {
  claim result == gaps.flat_map(gap => wording.gap_text(catalog, gap, label))

  var text = ""
  for gap in gaps { text.add(describe_gap(catalog, gap, label)) }
  text
}

fn describe_gap(catalog: Catalog, gap: Gap, label: Str) -> Text {
  claim result == wording.gap_text(catalog, gap, label)

  var text = "  {catalog.ideas[gap.idea]}{label}: {reason_for(gap)}\n"
  for obstacle in gap.obstacles {
    text.add(
      "    {cite(catalog, obstacle.section)} assumes {idea_names(catalog, obstacle.missing)}\n"
    )
  }

  text
}

fn reason_for(gap: Gap) -> Str {
  if gap.obstacles.is_empty() { return "no section teaches it" }
  if gap.is_circular {
    "its explanation goes in a circle"
  } else {
    "it rests on ideas that are out of reach"
  }
}

fn cite(catalog: Catalog, id: SectionId) -> Text {
  claim result == wording.citation(catalog, id)

  "{catalog.sections[id].book}: {catalog.sections[id].title}"
}

fn idea_names(catalog: Catalog, ideas: [IdeaId]) -> Text {
  claim result == wording.names(catalog, ideas)

  ideas.map(idea => catalog.ideas[idea]).join(", ")
}
