// Draws shelves of books at random, for the tests that compare the program with the models.
import random
import ./catalog { WrittenCatalog }
import ./models/every_look_up { Allowance, allowing }
import ./sections { Pages, Section }

// The proportions of a shelf. Its sections take the ideas in turn as their topics. Most build on
// the ideas before their topic, so that routes are long.
type Shape {
  idea_count: Size,
  notation_count: Size,
  section_count: Size,
  look_back: Size? = none,   // how far before its topic a section's assumptions may lie
  look_ahead: Size? = none,  // how far past its topic it may teach a second idea
  circle_chance: F64 = 0.0,  // that it may assume anything, which makes circles and dead ends
  assumed: (Size, Size),     // the fewest ideas that it assumes, and the most
  short_chance: F64 = 0.0,   // that it has at most 3 pages
  most_pages: Int,
}

// Returns up to 10 sections in 3 notations, which is few enough to try every order of them.
pub fn small_shelf(seed: u32) -> WrittenCatalog {
  var rng = random.new(seed)
  shape = Shape {
    idea_count: rng.between(4, 7),
    notation_count: 3,
    section_count: rng.between(6, 10),
    circle_chance: 0.2,
    assumed: (0, 3),
    most_pages: 9,
  }

  var shelf = draw_books(shape, edit rng)
  shelf.listed_as_known = rng.sample(all_ideas(shelf), rng.below(2))
  shelf.goals = rng.sample(all_ideas(shelf), rng.between(1, 4))
  shelf
}

// Returns 20 to 40 sections in 4 to 8 notations, with a few circles. Short sections are common, so
// that a spare one could often save a change.
pub fn wide_shelf(seed: u32) -> WrittenCatalog {
  var rng = random.new(seed)
  shape = Shape {
    idea_count: rng.between(8, 12),
    notation_count: rng.between(4, 8),
    section_count: rng.between(20, 40),
    look_back: 4,
    look_ahead: 1,
    circle_chance: 0.1,
    assumed: (1, 3),
    short_chance: 0.3,
    most_pages: 20,
  }

  var shelf = draw_books(shape, edit rng)
  shelf.listed_as_known = rng.sample(all_ideas(shelf), rng.below(2))
  shelf.goals = rng.sample(all_ideas(shelf).last_items(5), rng.between(2, 4))
  shelf
}

// Returns 100 to 500 sections. The seed also chooses the proportions, so an idea may have a couple
// of treatments or hundreds, and the notations may be few or as many as the sections.
pub fn shelf_of_any_shape(seed: u32) -> WrittenCatalog {
  var rng = random.new(seed)
  section_count = rng.between(100, 500)
  idea_count = 3 << rng.below(6)
  notation_count = 2 << rng.below(9)
  assumed_count = rng.below(4)
  shape = Shape {
    idea_count,
    notation_count,
    section_count,
    look_ahead: 0,
    assumed: (assumed_count, assumed_count),
    most_pages: 1 << rng.below(6),
  }

  var shelf = draw_books(shape, edit rng)
  shelf.goals = rng.sample(all_ideas(shelf), rng.between(3, idea_count))
  shelf
}

// Returns a shelf with no goals, on which she knows nothing.
fn draw_books(shape: Shape, edit rng: random.Rng) -> WrittenCatalog {
  WrittenCatalog {
    ideas: List.filled_by(shape.idea_count, idea => "idea {idea}"),
    notations: List.filled_by(shape.notation_count, notation => "notation {notation}"),
    sections: List.filled_by(shape.section_count, id => draw_section(shape, id, edit rng)),
    listed_as_known: [],
    goals: [],
  }
}

// Each section has a book of its own, so that a file can list them in any order.
fn draw_section(shape: Shape, id: Size, edit rng: random.Rng) -> Section {
  ideas = List.filled_by(shape.idea_count, idea => Size(idea))
  topic = ideas[id % ideas.size]
  background = if shape.circle_chance > 0.0 and rng.chance(shape.circle_chance) {
    ideas[..]
  } else {
    ideas[..topic].last_items(shape.look_back else topic)
  }

  var teaches: List<Size> = [topic]
  if rng.chance(0.3) {
    choices = ideas.first_items(topic + 1 + (shape.look_ahead else ideas.size))
    teaches.push_unique(choices[rng.below(choices.size)])
  }

  notation = rng.below(shape.notation_count)
  is_short = shape.short_chance > 0.0 and rng.chance(shape.short_chance)
  pages = Pages(rng.between(1, if is_short { 3 } else { shape.most_pages }))
  (fewest, most) = shape.assumed
  assumes = rng.sample(background, if fewest == most { most } else { rng.between(fewest, most) })
  Section { book: "Volume {id}", title: "{id}", notation, pages, assumes, teaches }
}

pub fn all_ideas(shelf: WrittenCatalog) -> List<Size> {
  List.filled_by(shelf.ideas.size, idea => Size(idea))
}

// Gives the sections two notations, which take turns at three sections each. With so few, one
// is often enough by itself. The seed moves where the turns begin.
pub fn in_two_notations(take books: WrittenCatalog, seed: u32) -> WrittenCatalog {
  for id, edit section in books.sections { section.notation = Size((id + seed) / 3 % 2) }
  books
}

// Has most sections assume some of five new ideas, and returns the look-ups to allow. Those are
// most of the new ideas, and a few of the old ones, which may be taught, known, goals or in a
// circle.
pub fn draw_gaps(edit books: WrittenCatalog, seed: u32) -> List<Allowance> {
  var rng = random.new(seed)
  taught = all_ideas(books)
  untaught = List.filled_by(5, at => Size(taught.size + at))
  books.ideas.extend(untaught.map(idea => "idea {idea}"))
  for edit section in books.sections { section.assumes.extend(rng.sample(untaught, rng.below(3))) }
  if rng.chance(0.1) { books.goals.push(untaught[0]) }

  ideas = rng.sample(untaught, rng.between(4, 5)) + rng.sample(taught, rng.below(3))
  ideas.map(idea => Allowance { idea, pages: Pages(rng.between(1, 12)) })
}

// The books with those gaps, and all those look-ups.
pub fn with_look_ups(take books: WrittenCatalog, seed: u32) -> WrittenCatalog {
  allowed = draw_gaps(edit books, seed)
  allowing(books, allowed)
}

// A value for --look-up: none, 4 and 8 in turn.
pub fn option_for(seed: u32) -> Pages? { Pages.of(seed % 3 * 4) }

// Ticks from a few of the books' sections to nearly all.
pub fn with_ticks(take shelf: WrittenCatalog, seed: u32) -> WrittenCatalog {
  var rng = random.new(seed)
  share = 0.1 + 0.8 * rng.float()
  for edit section in shelf.sections {
    section.is_ticked = section.notation is not none and rng.chance(share)
  }

  shelf
}

// Has from a few of the sections to most of them assume any idea at all, and then ticks some.
pub fn with_ticked_circles(take books: WrittenCatalog, seed: u32) -> WrittenCatalog {
  var rng = random.new(seed +% 1)
  share = 0.2 + 0.6 * rng.float()
  ideas = all_ideas(books)
  for edit section in books.sections {
    if rng.chance(share) { section.assumes = rng.sample(ideas, rng.between(1, 2)) }
  }

  with_ticks(books, seed)
}

// Puts shelves side by side, with no idea or notation in common.
pub fn joined(shelves: [WrittenCatalog]) -> WrittenCatalog {
  var whole = WrittenCatalog {
    ideas: [],
    notations: [],
    sections: [],
    listed_as_known: [],
    goals: [],
  }

  for shelf in shelves {
    first = whole.ideas.size
    for section in shelf.sections {
      whole.sections.push(Section {
        ..section,
        notation: section.notation.map(id => Size(whole.notations.size + id)),
        assumes: shifted(section.assumes, first),
        teaches: shifted(section.teaches, first),
      })
    }

    whole.listed_as_known.append(shifted(shelf.listed_as_known, first))
    whole.goals.append(shifted(shelf.goals, first))
    whole.ideas.extend(shelf.ideas)
    whole.notations.extend(shelf.notations)
  }

  whole
}

fn shifted(ideas: [Size], distance: Size) -> List<Size> { ideas.map(idea => Size(idea + distance)) }
