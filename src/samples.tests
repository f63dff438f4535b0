// Catalogs for the tests of several modules.
import random
import ./catalog { Catalog, Pages, Section }
import ./look_ups { allow_untaught }
import ./parse
import ./ticks { count_ticks }

// Each row is "BOOK PAGES assumed,ideas>taught,ideas", and its position is its section's title.
// A last word "read" ticks it.
pub fn catalog_text(header: Str, rows: [Str]) -> Text {
  var text = "{header}\n", last_book = ""
  for id, row in rows {
    [book, pages, ideas] =
      row.trim_suffix(" read").words().list() else panic("a row has three words")
    (assumes, some(teaches)) = ideas.cut('>') else panic("a row has a >")
    if book != last_book { text.add("book: {book}\n") }
    text.add("section: {id}\npages: {pages}\nassumes: {assumes}\nteaches: {teaches}\n")
    if row.ends_with(" read") { text.add("read: yes\n") }
    last_book = book
  }

  text
}

pub fn catalog_of(header: Str, rows: [Str]) -> Catalog {
  parse.read_catalog(catalog_text(header, rows))
}

pub fn counted_catalog(header: Str, rows: [Str]) -> Catalog {
  count_ticks(catalog_of(header, rows))
}

// The look-ups come after the rows, in the order that their ideas first appear.
pub fn catalog_allowing(pages: Pages, header: Str, rows: [Str]) -> Catalog {
  allow_untaught(catalog_of(header, rows), pages)
}

// Returns 100 to 500 sections. The seed also chooses the proportions, so an idea may have a couple
// of treatments or hundreds, and the books may be few or as many as the sections.
pub fn shelf_of_any_shape(seed: u32) -> Catalog {
  var rng = random.new(seed)
  section_count = rng.between(100, 500)
  ideas = List.filled_by(3 << rng.below(6), idea => Size(idea))
  notations = List.filled_by(2 << rng.below(9), notation => "notation {notation}")
  most_assumed = rng.below(4)
  most_pages = 1 << rng.below(6)
  var sections = List<Section>()
  for id in 0..section_count {
    topic = ideas[id % ideas.size]
    var teaches: List<Size> = [topic]
    if rng.chance(0.3) { teaches.push_unique(ideas[rng.below(topic + 1)]) }
    notation = rng.below(notations.size)
    sections.push(Section {
      book: "book {notation}",
      title: "{id}",
      notation,
      pages: Pages(rng.between(1, most_pages)),
      assumes: rng.sample(ideas[..topic], min(most_assumed, topic)),
      teaches,
    })
  }

  Catalog {
    ideas: ideas.map(idea => "idea {idea}"),
    notations,
    sections,
    known: [],
    goals: rng.sample(ideas, rng.between(3, ideas.size)),
  }
}
