// What each line of the report has to say. report.stet is proved to write exactly this.
//
// Its facts come from the catalog and the order themselves, or from results that are proved exact.
import ./after_look_ups { look_up_ideas_in }
import ./catalog { Catalog, is_look_up_at }
import ./cost { changes_in, is_change, notation_before, pages_in }
import ./gaps { Gap, is_reachable }
import ./idea_sets { IdeaId }
import ./plan { Plan }
import ./purposes { Purpose }
import ./sections { NotationId, SectionId }
import ./weeks { Portion }

pub spec fn report_text(
  catalog: Catalog,
  plan: Plan,
  purposes: [List<Purpose>],
  portions: [Portion],
  gaps: [Gap],
) -> [u8] {
  weeks = portions.chunks_by(portion => portion.week)
  goal_lines(catalog)
    + tick_line(catalog)
    + idea_line(catalog, "To look up", look_up_ideas_in(catalog, plan.order))
    + (if weeks.size == 0 { "" } else { total_lines(catalog, plan, weeks.size) })
    + weeks.flat_map(week => "\n" + week_lines(catalog, plan.order, purposes, week))
    + if gaps.size == 0 { "" } else { "\n" + gap_lines(catalog, gaps) }
}

pub spec fn goal_lines(catalog: Catalog) -> [u8] {
  goals = catalog.goals
  idea_line(
    catalog,
    "Goals to reach",
    goals.filter(goal => is_reachable(catalog, goal) and not catalog.known.has(goal)),
  )
    + idea_line(catalog, "Goals already known", goals.filter(goal => catalog.known.has(goal)))
    + idea_line(
      catalog,
      "Goals out of reach",
      goals.filter(goal => not is_reachable(catalog, goal)),
    )
}

pub spec fn tick_line(catalog: Catalog) -> [u8] {
  ticked = catalog.sections.filter(section => section.is_ticked)
  if ticked.size == 0 { return "" }
  "Already read: "
    + counted(ticked.size, "section")
    + " ("
    + counted(ticked.sum(section => section.pages), "page")
    + ")\n"
}

pub spec fn idea_line(catalog: Catalog, label: [u8], ideas: [IdeaId]) -> [u8] {
  if ideas.size == 0 { "" } else { label + ": " + names(catalog, ideas) + "\n" }
}

pub spec fn total_lines(catalog: Catalog, plan: Plan, week_count: Int) -> [u8] {
  pages = pages_in(catalog, plan.order)
  changes = changes_in(catalog, plan.order)
  cost = pages + plan.switch_cost * changes
  charge = if changes == 0 {
    "no change of notation"
  } else {
    counted(changes, "change") + " of notation at " + decimal_with_commas(plan.switch_cost)
  }

  verdict = if plan.floor >= cost {
    "No list costs less."
  } else {
    "This is the cheapest list found. None costs less than "
      + decimal_with_commas(plan.floor)
      + ". --effort sets how long to search."
  }

  look_ups = plan.order.count(id => is_look_up_at(catalog, id))
  "Reading: "
    + counted(plan.order.size - look_ups, "section")
    + (if look_ups == 0 { "" } else { " and " + counted(look_ups, "look-up") })
    + " in "
    + counted(week_count, "week")
    + "\n"
    + "Cost: "
    + decimal_with_commas(cost)
    + " ("
    + counted(pages, "page")
    + ", and "
    + charge
    + ")\n"
    + verdict
    + "\n"
}

pub spec fn week_lines(
  catalog: Catalog,
  order: [SectionId],
  purposes: [List<Purpose>],
  week: [Portion],
) -> [u8] {
  first = week.first() else return ""
  "Week "
    + number(first.week)
    + " ("
    + counted(week.sum(portion => portion.pages), "page")
    + ")\n"
    + week.flat_map(portion => step_lines(catalog, order, purposes, portion))
}

// A change of notation and a section's purposes go where the section starts.
pub spec fn step_lines(
  catalog: Catalog,
  order: [SectionId],
  purposes: [List<Purpose>],
  portion: Portion,
) -> [u8] {
  id = order.get(portion.step) else return ""
  section = catalog.sections.get(id) else return ""
  width = signed_decimal(order.size).size
  line = "  "
    + number(portion.step).pad_start(width, ' ')
    + ". "
    + citation(catalog, id)
    + " ("
    + part(portion, section.pages)
    + ")\n"
  if portion.pages_before > 0 { return line }

  change = if is_change(catalog, order, portion.step) {
    "  -- Notation changes from "
      + notation(catalog, notation_before(catalog, order, portion.step))
      + " to "
      + notation(catalog, section.notation)
      + "\n"
  } else {
    ""
  }

  change
    + line
    + (purposes.get(portion.step) else []).flat_map(
      purpose => " ".repeat(width + 6) + purpose_text(catalog, purpose) + "\n"
    )
}

pub spec fn part(portion: Portion, length: Int) -> [u8] {
  share = decimal_with_commas(portion.pages) + " of " + counted(length, "page")
  if portion.pages == length { return counted(length, "page") }
  if portion.pages_before == 0 { return "first " + share }
  if portion.pages_before + portion.pages == length { "last " + share } else { "next " + share }
}

pub spec fn purpose_text(catalog: Catalog, purpose: Purpose) -> [u8] {
  steps = purpose.needed_by
  need = (if steps.size == 1 { "needed by step " } else { "needed by steps " })
    + steps.map(step => number(step)).join(", ")
  others = match (purpose.is_goal, steps.size > 0) {
    (true, true) => "a goal, and " + need
    (true, false) => "a goal"
    (false, true) => need
    (false, false) => ""
  }

  name(catalog, purpose.idea)
    + ": "
    + match (purpose.is_goal or steps.size > 0, purpose.is_awaited) {
      (true, true) => others + ", and needed by a ticked section"
      (false, true) => "needed by a ticked section"
      (_, false) => others
    }
}

pub spec fn gap_lines(catalog: Catalog, gaps: [Gap]) -> [u8] {
  "Out of reach\n"
    + gaps
      .filter(gap => catalog.goals.has(gap.idea))
      .flat_map(gap => gap_text(catalog, gap, " (a goal)"))
    + gaps
      .filter(gap => not catalog.goals.has(gap.idea))
      .flat_map(gap => gap_text(catalog, gap, ""))
}

pub spec fn gap_text(catalog: Catalog, gap: Gap, label: [u8]) -> [u8] {
  reason = match (gap.obstacles.size > 0, gap.is_circular) {
    (false, _) => "no section teaches it"
    (true, true) => "its explanation goes in a circle"
    (true, false) => "it rests on ideas that are out of reach"
  }

  "  "
    + name(catalog, gap.idea)
    + label
    + ": "
    + reason
    + "\n"
    + gap.obstacles.flat_map(
      obstacle => "    "
        + citation(catalog, obstacle.section)
        + " assumes "
        + names(catalog, obstacle.missing)
        + "\n"
    )
}

// Steps and weeks are printed counting from 1.
spec fn number(position: Int) -> [u8] { signed_decimal(position + 1) }

spec fn counted(count: Int, noun: [u8]) -> [u8] {
  decimal_with_commas(count) + " " + if count == 1 { noun } else { noun + "s" }
}

pub spec fn citation(catalog: Catalog, id: Int) -> [u8] {
  section = catalog.sections.get(id) else return ""
  section.book + ": " + section.title
}

spec fn notation(catalog: Catalog, id: NotationId?) -> [u8] {
  at = id else return ""
  catalog.notations.get(at) else ""
}

spec fn name(catalog: Catalog, idea: Int) -> [u8] { catalog.ideas.get(idea) else "" }

pub spec fn names(catalog: Catalog, ideas: [IdeaId]) -> [u8] {
  ideas.map(idea => name(catalog, idea)).join(", ")
}
