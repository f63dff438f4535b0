// A short way to write a catalog by hand, for the tests of several modules.
import ./catalog { Catalog, WrittenCatalog }
import ./look_ups { allow_untaught }
import ./parse
import ./sections { Pages }
import ./ticks { count_ticks }

// Each row is "BOOK PAGES assumed,ideas>taught,ideas", and its position is its section's title.
// A last word "read" ticks it.
pub fn catalog_text(header: Str, rows: [Str]) -> Text {
  var text = "{header}\n", last_book = ""
  for id, row in rows {
    [book, pages, ideas] =
      row.trim_suffix(" read").words().list() else panic("a row has three words")
    (assumes, some(teaches)) = ideas.cut('>') else panic("a row has a >")
    if book != last_book { text.add("book: {book}\n") }
    text.add("section: {id}\npages: {pages}\nassumes: {assumes}\nteaches: {teaches}\n")
    if row.ends_with(" read") { text.add("read: yes\n") }
    last_book = book
  }

  text
}

// Counts the ticks, as main does before it plans.
pub fn catalog_from(written: WrittenCatalog) -> Catalog { Catalog(written, count_ticks(written)) }

pub fn catalog_of(header: Str, rows: [Str]) -> Catalog {
  catalog_from(parse.read_catalog(catalog_text(header, rows)))
}

// The look-ups come after the rows, in the order that their ideas first appear.
pub fn catalog_allowing(pages: Pages, header: Str, rows: [Str]) -> Catalog {
  allow_untaught(catalog_of(header, rows), pages)
}
