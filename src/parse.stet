// Reads a catalog from lines of the form "keyword: value". README.md describes the format.
import graph
import printf { replace_control_chars }
import unicode
import ./catalog { Spelling, WrittenCatalog }
import ./idea_sets { IdeaId }
import ./look_ups { new_look_up }
import ./sections { NotationId, Pages, Section }

pub data Mistake { line: Int?, problem: Problem }

pub table Problem    | message: Str {
  not_utf8           | "the line isn't UTF-8"
  no_keyword         | "expected goals:, known:, look up N:, book:, notation:, section:, pages:, assumes:, teaches: or read:"
  no_name            | "expected a name after the colon"
  unmatched_bracket  | "a bracket has no partner, so it isn't clear which commas separate ideas"
  bad_pages          | "expected a whole number of pages, from 1 to 100,000"
  bad_tick           | "expected read: yes or read: no"
  outside_book       | "this line needs a book: line above it"
  outside_section    | "this line needs a section: line above it"
  misplaced_notation | "a book has at most one notation: line, above its first section"
  repeated_book      | "this book is already listed"
  repeated_section   | "the book already has a section with this name"
  repeated_pages     | "the section already has a pages: line"
  repeated_tick      | "the section already has a read: line"
  two_lengths        | "an earlier look up line gives one of these ideas a different length"
  no_pages           | "this section has no pages: line"
  teaches_nothing    | "this section teaches nothing, so it needs a teaches: line"
  no_goals           | "there are no goals, so add a line such as \"goals: spectral theorem\""
}

type Keyword = goals | known | book | notation | section | pages | assumes | teaches | read

// Numbers names in the order that they appear, whatever their case. A spelling is safe to print, so
// two names may have the same one.
type Names {
  spellings: List<List<Spelling>> = [],
  numbers: Map<Text, Size> = Map(),
  seen: Set<Text> = Set(),  // every spelling, before it was made safe
}

fn Names.number(edit self, name: Str, line: Int) -> Size {
  number = @numbers.get_or_insert(unicode.name_key(name), @spellings.size)
  if number == @spellings.size { @spellings.push([]) }
  if @seen.add(name) {
    @spellings[number].push(Spelling { text: replace_control_chars(name), line })
  }

  number
}

fn Names.as_first_spelled(self) -> List<Text> { @spellings.map(spellings => spellings[0].text) }

type OpenBook { title: Text, notation: NotationId? = none, section_keys: Set<Text> = Set() }

type OpenSection {
  line: Int,
  book: Text,
  title: Text,
  notation: NotationId,
  pages: Pages? = none,
  assumes: Set<IdeaId> = Set(),
  teaches: Set<IdeaId> = Set(),
  is_ticked: Bool? = none,
}

type Parser {
  line: Int = 0,
  ideas: Names = Names {},
  notations: Names = Names {},
  book_keys: Set<Text> = Set(),
  stated_notations: Map<Text, NotationId> = Map(),  // by book key, from each notation: line
  sections: List<Section> = [],
  known: Set<IdeaId> = Set(),
  goals: Set<IdeaId> = Set(),
  look_ups: Map<IdeaId, Pages> = Map(),
  book: OpenBook? = none,
  section: OpenSection? = none,
}

pub fn read_catalog(input: [u8]) -> WrittenCatalog uses nothing {
  var parser = Parser {}
  for line in (input.strip_prefix("\u{feff}") else input).split('\n') {
    parser.line += 1
    parser.read_line(line) catch Problem(problem) { fail Mistake { line: parser.line, problem } }
  }

  parser.close_section()
  if parser.goals.is_empty() { fail Mistake { line: none, problem: :no_goals } }
  parser.merge_notations()
  ideas = parser.ideas.as_first_spelled()
  for idea, pages in parser.look_ups { parser.sections.push(new_look_up(ideas, idea, pages)) }
  WrittenCatalog {
    ideas,
    notations: parser.notations.as_first_spelled(),
    sections: parser.sections,
    listed_as_known: parser.known.keys(),
    goals: parser.goals.keys(),
    spellings: parser.ideas.spellings,
  }
}

fn Parser.read_line(edit self, bytes: [u8]) {
  line = unicode.words(bytes.utf8() else fail Problem.not_utf8).join(" ")
  if line.is_empty() or line.starts_with("#") { return }
  (word, some(rest)) = line.cut(':') else fail Problem.no_keyword
  heading = word.trim().lower_ascii()
  value = rest.trim()
  if heading.strip_prefix("look up") is some(length) and (length == "" or length.starts_with(" ")) {
    return @allow_look_ups(read_pages(length.trim()), value)
  }

  keyword = Keyword.from_name(heading) else fail Problem.no_keyword
  match keyword {
    :goals => @goals.extend(read_ideas(value, @line, edit @ideas))
    :known => @known.extend(read_ideas(value, @line, edit @ideas))
    :book => @open_book(value)
    :notation => @set_notation(value)
    :section => @open_section(value)
    :pages => {
      edit section = @section else fail Problem.outside_section
      if section.pages is not none { fail Problem.repeated_pages }
      section.pages = read_pages(value)
    }
    :assumes => {
      edit section = @section else fail Problem.outside_section
      section.assumes.extend(read_ideas(value, @line, edit @ideas))
    }
    :teaches => {
      edit section = @section else fail Problem.outside_section
      section.teaches.extend(read_ideas(value, @line, edit @ideas))
    }
    :read => {
      edit section = @section else fail Problem.outside_section
      if section.is_ticked is not none { fail Problem.repeated_tick }
      section.is_ticked = read_tick(value)
    }
  }
}

fn Parser.allow_look_ups(edit self, pages: Pages, names: Str) {
  for idea in read_ideas(names, @line, edit @ideas) {
    if @look_ups.get_or_insert(idea, pages) != pages { fail Problem.two_lengths }
  }
}

fn Parser.open_book(edit self, title: Str) {
  @close_section()
  if title.is_empty() { fail Problem.no_name }
  if not @book_keys.add(unicode.name_key(title)) { fail Problem.repeated_book }
  @book = OpenBook { title }
}

fn Parser.set_notation(edit self, name: Str) {
  edit book = @book else fail Problem.outside_book
  if name.is_empty() { fail Problem.no_name }
  if book.notation is not none { fail Problem.misplaced_notation }
  notation = @notations.number(name, @line)
  book.notation = notation
  @stated_notations[unicode.name_key(book.title)] = notation
}

// A book's title stands for the notation that it's written in, even if that has another name. This
// waits for the end of the file, since a title can be used above its book.
fn Parser.merge_notations(edit self) {
  var shared = graph.UnionFind.new()
  for book_key, stated in @stated_notations {
    if @notations.numbers.get(book_key) is some(by_title) { _ = shared.union(by_title, stated) }
  }

  for edit section in @sections {
    section.notation = section.notation.map(own => shared.find(own))
  }
}

fn Parser.open_section(edit self, title: Str) {
  @close_section()
  edit book = @book else fail Problem.outside_book
  if title.is_empty() { fail Problem.no_name }
  if not book.section_keys.add(unicode.name_key(title)) { fail Problem.repeated_section }

  // A book that names no notation has its own.
  notation = book.notation else @notations.number(book.title, @line)
  book.notation = notation
  @section = OpenSection { line: @line, book: book.title, title, notation }
}

fn Parser.close_section(edit self) {
  section = @section.take() else return
  pages = section.pages else fail Mistake { line: section.line, problem: :no_pages }
  if section.teaches.is_empty() {
    fail Mistake { line: section.line, problem: :teaches_nothing }
  }

  @sections.push(Section {
    book: replace_control_chars(section.book),
    title: replace_control_chars(section.title),
    notation: section.notation,
    pages,
    assumes: section.assumes.keys(),
    teaches: section.teaches.keys(),
    is_ticked: section.is_ticked else false,
  })
}

fn read_pages(digits: Str) -> Pages {
  number = digits.parse_digits(10) else fail Problem.bad_pages
  Pages.of(number) else fail Problem.bad_pages
}

fn read_tick(value: Str) -> Bool {
  match value.lower_ascii() {
    "yes" => true
    "no" => false
    else => fail Problem.bad_tick
  }
}

fn read_ideas(value: Str, line: Int, edit ideas: Names) -> List<IdeaId> {
  split_at_commas(value).map(name => ideas.number(name, line))
}

// A comma in brackets is part of a name, as in "(p,q)-forms". Any closing bracket matches any
// opening one, for the sake of "[0,1)".
fn split_at_commas(value: Str) -> List<Str> {
  var names = List<Str>(), start = 0, depth = 0
  for at, byte in value.bytes {
    if byte is '(' | '[' | '{' { depth += 1 }
    if byte is ')' | ']' | '}' { depth -= 1 }
    if depth < 0 { fail Problem.unmatched_bracket }
    if byte == ',' and depth == 0 {
      names.push(value[start..at].trim())
      start = at + 1
    }
  }

  if depth > 0 { fail Problem.unmatched_bracket }
  names.push(value[start..].trim())
  names.filter(name => not name.is_empty())
}
