// What the command should print for a shelf, worked out from the README and the notes. It calls
// nothing of the program's, and takes only the order of the sections from what was printed.
import ../catalog { WrittenCatalog }
import ../sections { Section }
import ./every_order { cost_of, knows }
import ./ticked { Counted, counted, is_waited_for, waiting_ticks }

pub fn file_for(shelf: WrittenCatalog) -> Text {
  var text = "goals: {names(shelf, shelf.goals)}\nknown: {names(shelf, shelf.listed_as_known)}\n"
  for section in shelf.sections {
    if section.notation is none {
      text.add("look up {section.pages}: {names(shelf, section.teaches)}\n")
      continue
    }

    text.add("book: {section.book}\nnotation: {notation_of(shelf, section)}\n")
    text.add("section: {section.title}\npages: {section.pages}\n")
    text.add("assumes: {names(shelf, section.assumes)}\nteaches: {names(shelf, section.teaches)}\n")
    if section.is_ticked { text.add("read: yes\n") }
  }

  text
}

// The ideas, in the order that the file first has them.
pub fn ideas_in_file(shelf: WrittenCatalog) -> List<Size> {
  in_sections = shelf.sections.flat_map(section => section.assumes + section.teaches)
  Set.of(shelf.goals + shelf.listed_as_known + in_sections).keys()
}

fn names(shelf: WrittenCatalog, ideas: [Size]) -> Text {
  ideas.map(idea => shelf.ideas[idea]).join(", ")
}

fn notation_of(shelf: WrittenCatalog, section: Section) -> Text {
  shelf.notations[section.notation else panic("a book's section has a notation")]
}

fn cited(section: Section) -> Text { "{section.book}: {section.title}" }

pub fn printed_order(shelf: WrittenCatalog, printed: Str) -> List<Size> {
  var order = List<Size>()
  for line in printed.lines() {
    if shelf.sections.find_where(section => line.contains(". {cited(section)} (")) is some(id) {
      order.push_unique(id)
    }
  }

  order
}

pub data Printout {
  shelf: WrittenCatalog,      // with every look-up that's allowed, after the books
  counted: Counted,           // the same, with its ticks counted
  look_up_lines: List<Size>,  // the idea on each of the file's last lines
  order: List<Size>,
  unreachable: List<Size>,  // once the list's look-ups are known
  weekly_pages: Int,
  switch_cost: Int,
}

pub fn Printout.text(self) -> Text {
  weeks = @weeks()
  var text = @goal_lines() + tick_line(@shelf)
  if not @looked_up().is_empty() { text.add("To look up: {names(@shelf, @looked_up())}\n") }
  if not weeks.is_empty() { text.add(@totals(weeks.size)) }
  for at, week in weeks {
    text.add("\nWeek {at + 1} ({week.pages.with_noun("page")})\n{week.lines}")
  }

  gaps = ideas_in_file(@shelf).filter(idea => @unreachable.has(idea))
  if not gaps.is_empty() { text.add("\nOut of reach\n") }
  for is_goal in [true, false] {
    for idea in gaps {
      if @shelf.goals.has(idea) == is_goal { text.add(@gap_lines(idea)) }
    }
  }

  text
}

// Each idea has one spelling, and the known ones are on the second line of the file.
pub fn Printout.warnings(self) -> Text {
  @stray_warning("known", @shelf.listed_as_known)
    + @stray_warning("to look up", @look_up_lines)
    + waiting_lines(@shelf)
}

pub fn tick_line(shelf: WrittenCatalog) -> Text {
  ticked = shelf.sections.filter(section => section.is_ticked)
  if ticked.is_empty() { return "" }
  pages = ticked.sum(section => Int(section.pages))
  "Already read: {ticked.size.with_noun("section")} ({pages.with_noun("page")})\n"
}

pub fn waiting_lines(shelf: WrittenCatalog) -> Text {
  waiting_ticks(counted(shelf))
    .map(tick => "{cited(tick)} waits for {names(shelf, tick.assumes)}")
    .map(wait => "reading-path: warning: ticked, but in a circle: {wait}\n")
    .join("")
}

fn Printout.stray_warning(self, kind: Str, ideas: [Size]) -> Text {
  books = @book_sections()
  named = @shelf.goals + books.flat_map(section => section.assumes + section.teaches)
  places = ideas_in_file(@shelf)
    .filter(idea => ideas.has(idea) and not named.has(idea))
    .map(idea => {
      line = if not @shelf.listed_as_known.has(idea) and @look_up_lines.find(idea) is some(at) {
        3 + 6 * books.size + books.count(section => section.is_ticked) + at
      } else {
        2
      }

      "{@shelf.ideas[idea]} (line {line})"
    })

  if places.is_empty() { return "" }
  "reading-path: warning: {kind}, but named nowhere else: {places.join(", ")}\n"
}

fn Printout.book_sections(self) -> List<Section> {
  @shelf.sections.filter(section => section.notation is not none)
}

// The list's sections, without its look-ups.
fn Printout.read_before(self, step: Int) -> List<Size> {
  @order[..step].filter(id => @shelf.sections[id].notation is not none)
}

fn Printout.looked_up(self) -> List<Size> {
  @order
    .filter(id => @shelf.sections[id].notation is none)
    .map(id => @shelf.sections[id].teaches[0])
}

fn Printout.goal_lines(self) -> Text {
  var text = ""
  for (label, goals) in [
    ("to reach", @shelf.goals.filter(goal => not (@counted.known + @unreachable).has(goal))),
    ("already known", @shelf.goals.filter(goal => @counted.known.has(goal))),
    ("out of reach", @shelf.goals.filter(goal => @unreachable.has(goal))),
  ] {
    if not goals.is_empty() { text.add("Goals {label}: {names(@shelf, goals)}\n") }
  }

  text
}

fn Printout.totals(self, week_count: Int) -> Text {
  pages = cost_of(@shelf.sections, @order, 0)
  sections = @read_before(@order.size)
  changes = cost_of(@shelf.sections, sections, 1) - cost_of(@shelf.sections, sections, 0)
  charge = match changes {
    0 => "no change of notation"
    else => "{changes.with_noun("change")} of notation at {@switch_cost.with_commas()}"
  }

  cost = pages + @switch_cost * changes
  look_ups = match @looked_up().size {
    0 => ""
    1 => " and 1 look-up"
    count => " and {count} look-ups"
  }

  "Reading: {sections.size.with_noun("section")}{look_ups} in {week_count.with_noun("week")}\n"
    + "Cost: {cost.with_commas()} ({pages.with_noun("page")}, and {charge})\nNo list costs less.\n"
}

type Week { pages: Int = 0, lines: Text = "" }

// Reads one page at a time.
fn Printout.weeks(self) -> List<Week> {
  var weeks = List<Week>()
  for step, id in @order {
    length = @shelf.sections[id].pages
    room_needed = if length <= @weekly_pages { length } else { 1 }
    if weeks.is_empty() or weeks[weeks.size - 1].pages + room_needed > @weekly_pages {
      weeks.push(Week {})
    }

    var first_page = 1
    for page in 1..=length {
      if weeks[weeks.size - 1].pages == @weekly_pages { weeks.push(Week {}) }
      edit week = weeks[weeks.size - 1]
      week.pages += 1
      if page == length or week.pages == @weekly_pages {
        week.lines.add(@step_lines(step, first_page, page))
        first_page = page + 1
      }
    }
  }

  weeks
}

fn Printout.step_lines(self, step: Int, first_page: Int, last_page: Int) -> Text {
  section = @shelf.sections[@order[step]]
  count = (last_page - first_page + 1).with_commas()
  part = match (first_page == 1, last_page == section.pages) {
    (true, true) => ""
    (true, false) => "first {count} of "
    (false, false) => "next {count} of "
    (false, true) => "last {count} of "
  }

  margin = "  {@order.size}. ".size
  line = "{step + 1}. ".pad_start(margin)
    + "{cited(section)} ({part}{section.pages.with_noun("page")})\n"
  if first_page > 1 { return line }

  before = @shelf.sections[@read_before(step).last() else @order[step]]
  var text = ""
  if section.notation is not none and before.notation != section.notation {
    text.add(
      "  -- Notation changes from {notation_of(@shelf, before)} to {notation_of(@shelf, section)}\n"
    )
  }

  text.add(line)
  for idea in section.teaches {
    if knows(@counted, @order[..step], idea) { continue }
    reason = @reason_to_learn(idea, step) else continue
    text.add("{" ".repeat(margin + 2)}{@shelf.ideas[idea]}: {reason}\n")
  }

  text
}

fn Printout.reason_to_learn(self, idea: Size, step: Int) -> Text? {
  var numbers = List<Text>()
  for later in step + 1..@order.size {
    if @shelf.sections[@order[later]].assumes.has(idea) { numbers.push("{later + 1}") }
  }

  var reasons = List<Text>()
  if @shelf.goals.has(idea) { reasons.push("a goal") }
  match numbers {
    [] => {}
    [number] => reasons.push("needed by step {number}")
    else => reasons.push("needed by steps {numbers.join(", ")}")
  }

  if is_waited_for(@counted, idea) { reasons.push("needed by a ticked section") }
  if reasons.is_empty() { none } else { reasons.join(", and ") }
}

fn Printout.gap_lines(self, idea: Size) -> Text {
  teachers = @book_sections().filter(section => section.teaches.has(idea))
  reason = if teachers.is_empty() {
    "no section teaches it"
  } else if @rests_on_itself(idea) {
    "its explanation goes in a circle"
  } else {
    "it rests on ideas that are out of reach"
  }

  var text =
    "  {@shelf.ideas[idea]}{if @shelf.goals.has(idea) { " (a goal)" } else { "" }}: {reason}\n"
  for section in teachers {
    missing = section.assumes.filter(assumed => @unreachable.has(assumed))
    text.add("    {cited(section)} assumes {names(@shelf, missing)}\n")
  }

  text
}

fn Printout.rests_on_itself(self, idea: Size) -> Bool {
  var beneath = Set<Size>()
  for _ in @shelf.ideas {
    for section in @book_sections() {
      if section.teaches.any(taught => taught == idea or beneath.has(taught)) {
        beneath.extend(section.assumes.filter(assumed => @unreachable.has(assumed)))
      }
    }
  }

  beneath.has(idea)
}
