// Generates files whose ideas are spelled in many ways, and works out their warnings from the
// README. It calls nothing of the program's, and knows which names match because it chose them.
import random

// Each row has the spellings of one idea. Some rows look alike, or print alike.
const ideas: List<List<Str>> = [
  ["l^2", "L^2"],
  ["metric spaces", "Metric spaces", "METRIC SPACES"],
  ["metric spaces # first year"],
  ["met\u{ad}ric spaces"],
  ["\u{e9}tale", "e\u{301}tale", "\u{c9}tale"],
  ["Ma\u{df}e", "Masse"],
  ["\u{3b3}(p, q)", "\u{393}(p, q)"],
  ["\u{19}-systems", "\u{19}-Systems"],
  ["\u{15}-systems"],
  ["\"a\\b\"\u{1b}[1m]", "\"A\\B\"\u{1b}[1m]"],
]

type Mention { idea: Size, spelling: Text, line: Int, keyword: Text }

pub type Misspelled { lines: List<Text> = [], mentions: List<Mention> = [] }

pub fn Misspelled.new(seed: u32) -> Misspelled {
  var rng = random.new(seed), file = Misspelled {}
  most_look_ups = rng.below(3)
  file.add_ideas("look up 5", rng.between(0, most_look_ups), edit rng)
  file.add_ideas("known", rng.below(3), edit rng)
  for book in 0..rng.below(4) {
    file.lines.extend(["", "# L^2", "book: L^2 {book}", "notation: {ideas[0][book % 2]}"])
    file.lines.extend(["section: METRIC spaces", "pages: 1"])
    file.add_ideas("teaches", rng.between(1, 3), edit rng)
    file.add_ideas("look up 5", rng.between(0, most_look_ups), edit rng)
    file.add_ideas("assumes", rng.below(3), edit rng)
    file.add_ideas("known", rng.below(3), edit rng)
  }

  file.add_ideas("goals", rng.between(1, 3), edit rng)
  file.add_ideas("known", rng.below(3), edit rng)
  file
}

fn Misspelled.add_ideas(edit self, keyword: Str, count: Int, edit rng: random.Rng) {
  var names = List<Text>()
  for _ in 0..count {
    idea = rng.below(ideas.size)
    spelling = ideas[idea][rng.below(ideas[idea].size)]
    space = [" ", "  ", "\t", "\u{a0}"][rng.below(4)]
    names.push(" {spelling}".replace(" ", space))
    @mentions.push(Mention { idea, spelling, line: @lines.size + 1, keyword })
  }

  @lines.push("{keyword}:{names.join(",")}")
}

pub fn Misspelled.text(self) -> Text { @lines.join("\n") }

pub fn Misspelled.warnings(self) -> Text {
  var text = "", known = List<Mention>(), to_look_up = List<Mention>()
  for _, mentions in @mentions.group_by(mention => mention.idea) {
    var seen = Set<Text>()
    firsts = mentions.filter(mention => seen.add(mention.spelling))
    if firsts.size > 1 {
      text.add("reading-path: warning: taken as one idea: {listed(firsts)}\n")
    }

    keywords = mentions.map(mention => mention.keyword)
    if keywords.any(keyword => keyword is "goals" | "assumes" | "teaches") { continue }
    if keywords.has("known") { known.push(mentions[0]) }
    if keywords.has("look up 5") { to_look_up.push(mentions[0]) }
  }

  text + stray_warning("known", known) + stray_warning("to look up", to_look_up)
}

fn stray_warning(kind: Str, mentions: [Mention]) -> Text {
  if mentions.is_empty() { return "" }
  "reading-path: warning: {kind}, but named nowhere else: {listed(mentions)}\n"
}

fn listed(mentions: [Mention]) -> Text {
  var text = mentions.map(mention => "{mention.spelling} (line {mention.line})").join(", ")
  for control in ["\u{15}", "\u{19}", "\u{1b}"] { text = text.replace(control, "\u{fffd}") }
  text
}
