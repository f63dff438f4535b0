// Catalogs for the tests of several modules.
import ./catalog { Catalog }
import ./parse

// Each row is "BOOK PAGES assumed,ideas>taught,ideas", and its position is its section's title.
pub fn catalog_text(header: Str, rows: [Str]) -> Text {
  var text = "{header}\n", last_book = ""
  for id, row in rows {
    [book, pages, ideas] = row.words().list() else panic("a row has three words")
    (assumes, some(teaches)) = ideas.cut('>') else panic("a row has a >")
    if book != last_book { text.add("book: {book}\n") }
    text.add("section: {id}\npages: {pages}\nassumes: {assumes}\nteaches: {teaches}\n")
    last_book = book
  }

  text
}

pub fn catalog_of(header: Str, rows: [Str]) -> Catalog {
  parse.read_catalog(catalog_text(header, rows))
}
