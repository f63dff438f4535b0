const sample = """
  # For the seminar.
  goals: Spectral Theorem
  known: sets

  book: Axler
    section: 5A: Eigenvalues
      pages: 12
      assumes: sets
      teaches: eigenvalues
  book: Lecture notes
    notation: axler
    section: Week 3
      Teaches: spectral   theorem,
      assumes: eigenvalues, SETS
      assumes: sets
      pages: 4
  """

test "reads every keyword, and matches names whatever their case and spacing" {
  expect read_catalog(sample) == WrittenCatalog {
    ideas: ["Spectral Theorem", "sets", "eigenvalues"],
    notations: ["Axler"],
    sections: [
      Section {
        book: "Axler",
        title: "5A: Eigenvalues",
        notation: 0,
        pages: 12,
        assumes: [1],
        teaches: [2],
      },
      Section {
        book: "Lecture notes",
        title: "Week 3",
        notation: 0,
        pages: 4,
        assumes: [2, 1],
        teaches: [0],
      },
    ],
    listed_as_known: [1],
    goals: [0],
    spellings: [
      [
        Spelling { text: "Spectral Theorem", line: 2 },
        Spelling { text: "spectral theorem", line: 13 },
      ],
      [Spelling { text: "sets", line: 3 }, Spelling { text: "SETS", line: 14 }],
      [Spelling { text: "eigenvalues", line: 9 }],
    ],
  }
}

test "reads a file that was saved on Windows" {
  expect read_catalog("\u{feff}" + sample.replace("\n", "\r\n")) == read_catalog(sample)
}

expect read_catalog("goals: (p,q)-forms, [0, 1), x").ideas == ["(p,q)-forms", "[0, 1)", "x"]
expect read_catalog("goals: <a,b>, #P # hard\rknown: c").ideas == ["<a", "b>", "#P # hard known: c"]
expect read_catalog("goals: \u{e9}tale, E\u{301}TALE").ideas == ["\u{e9}tale"]
expect read_catalog("goals: a\u{1b}b").ideas == ["a\u{fffd}b"]

// Each book has one section, and the notation that's beside its title, if any.
fn notation_names(books: [(Str, Str)]) -> List<Text> {
  var text = "goals: a\n"
  for (title, notation) in books {
    text.add("book: {title}\n")
    if not notation.is_empty() { text.add("notation: {notation}\n") }
    text.add("section: 1\npages: 1\nteaches: a\n")
  }

  catalog = read_catalog(text)
  catalog.sections.filter_map(section => section.notation).map(id => catalog.notations[id])
}

test "a book shares the notation of the one that it names, wherever that got it" {
  expect notation_names([("A", ""), ("B", "A"), ("C", "b"), ("D", "")]) == ["A", "A", "A", "D"]
  expect notation_names([("C", "B"), ("B", "A"), ("A", "")]) == ["B", "B", "B"]
  expect notation_names([("A", "B"), ("B", "A")]) == ["B", "B"]
  expect notation_names([("A", "Dirac"), ("B", "A"), ("C", "Dirac")]) == ["Dirac", "Dirac", "Dirac"]
  expect notation_names([("A", "A"), ("B", "Dirac"), ("C", "")]) == ["A", "Dirac", "C"]
}

fn mistake_in(input: [u8]) -> (Int?, Problem)? {
  _ = read_catalog(input) catch mistake { return (mistake.line, mistake.problem) }
  none
}

test "each mistake is reported with its line" {
  section = "book: B\nsection: 1\n"
  whole = section + "pages: 1\nteaches: a\n"
  expect mistake_in(concat(["goals: a\n", [u8(0xff)]])) == (2, :not_utf8)
  expect mistake_in(each("goals a", "teach: a")) == (1, :no_keyword)
  expect mistake_in("book: B\n" + each("book:", "notation:", "section:")) == (2, :no_name)
  expect mistake_in(each("goals: f(x, y", "goals: a), (b")) == (1, :unmatched_bracket)
  expect mistake_in(each("section: 1", "notation: N")) == (1, :outside_book)
  expect mistake_in(whole + "book: C\nassumes: a") == (6, :outside_section)
  expect mistake_in(whole + "notation: N") == (5, :misplaced_notation)
  expect mistake_in("book: B\nnotation: M\nnotation: N") == (3, :misplaced_notation)
  expect mistake_in(whole + "book: b") == (5, :repeated_book)
  expect mistake_in(whole + "section: 1") == (5, :repeated_section)
  expect mistake_in(whole + "pages: 2") == (5, :repeated_pages)
  expect mistake_in(section + "teaches: a\nbook: C") == (2, :no_pages)
  expect mistake_in(section + "pages: 100000") == (2, :teaches_nothing)
  expect mistake_in(each("", whole)) == (none, :no_goals)
}

test "a length is a whole number of pages in range" {
  pages = each("", "0", "-3", "2.5", "10-20", "100001", "99999999999999999999999")
  expect mistake_in("book: B\nsection: 1\npages: {pages}") == (3, :bad_pages)
  expect mistake_in("goals: a\nlook up {pages}: {each("a", "")}") == (2, :bad_pages)
}

test "a look up line may stand anywhere and be repeated, with the same length for an idea" {
  catalog = read_catalog("""
    Look  Up 060 : b, (p,q)-forms
    book: B
    section: 1
    look up 100000: a
    pages: 2
    teaches: a
    look up 60: B
    look up 1:
    goals: a
    """)
  expect catalog.ideas == ["b", "(p,q)-forms", "a"]
  expect catalog.sections.map(step => (step.is_look_up(), step.teaches, step.pages))
    == [(false, [2], 2), (true, [0], 60), (true, [1], 60), (true, [2], 100_000)]
  expect mistake_in("look up 2: a\nlook up 3: b\nlook up 3: b, A") == (3, :two_lengths)
  expect mistake_in(each("look up 2 a", "lookup 2: a", "look upward: a")) == (1, :no_keyword)
}

test "a read line may stand anywhere in its section, whatever its case and spacing" {
  var lines: List<Str> = ["pages: 1", "known: b", "teaches: a"]
  lines.insert(each(0..=3), each("read: yes", " READ :\tYes ", "read:YES"))
  text = "goals: a\nbook: B\nsection: 1\n{lines.join("\n")}\nsection: 2\npages: 1\nteaches: a\n"
  expect read_catalog(text).sections.map(section => section.is_ticked) == [true, false]
  expect read_catalog(text + each("read: no", "Read:  NO")) == read_catalog(text)
}

test "a read line is yes or no, and a section has at most one" {
  whole = "book: B\nsection: 1\npages: 1\nteaches: a\n"
  expect mistake_in(whole + "read: {each("", "half", "y", "yes, no", "yes # May")}")
    == (5, :bad_tick)
  expect mistake_in(whole + "read: {each("yes", "no")}\nread: {each("yes", "no")}")
    == (6, :repeated_tick)
  expect mistake_in(whole + "book: C\nread: {each("yes", "no")}") == (6, :outside_section)
  expect mistake_in("read: yes") == (1, :outside_section)
}

test "damaged input is read or refused, without a panic" (position: u16, new_byte: u8?) {
  var input = copy sample.bytes
  index = Int(position) % input.size
  if new_byte is some(byte) { input[index] = byte } else { input.truncate(index) }
  _ = mistake_in(input)
}

// Copied from an old TeX PDF, the letters pi and lambda become these control characters.
test "names that differ in a control character are different ideas" {
  catalog = read_catalog("goals: \u{19}-systems\nknown: \u{15}-systems")
  expect catalog.goals == [0] and catalog.listed_as_known == [1]
}

test "names with different keys are kept apart, and every name is safe to print" {
  set_time_limit(120s)

  // These go past the last control character and direction mark. The rest have a meaning here.
  names = List
    .filled_by(0x2100, code => u32(code))
    .filter_map(code => Char.of(code))
    .filter(char => not char.is_space() and char is not ',' | '(' | ')' | '[' | ']' | '{' | '}')
    .map(char => "x{char}y")
  var keys = Set<Text>(), text = "goals: {names.join(", ")}\n"
  distinct_names = names.filter(name => keys.add(unicode.name_key(name)))
  for name in distinct_names {
    text.add("book: {name}\nsection: {name}\npages: 1\nteaches: {name}\n")
  }

  text.add("book: Collected\n")
  for name in distinct_names { text.add("section: {name}\npages: 1\nteaches: {name}\n") }

  expect read_catalog("goals: {names.join(", ")}").ideas.size == distinct_names.size
  catalog = read_catalog(text)
  for at in 0..distinct_names.size {
    expect catalog.sections[at].notation == at and catalog.sections[at].teaches == [Size(at)]
  }

  titles = catalog.sections.map(section => section.book + section.title)
  for printed in catalog.ideas + catalog.notations + titles {
    expect not printed.char_list().any(char => char.is_unsafe_to_print())
  }
}
