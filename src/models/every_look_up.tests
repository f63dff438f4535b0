// A slow, plain version of the rules for look-ups, which tries every set of them. It calls nothing
// of the program's.
import ../catalog { WrittenCatalog }
import ../sections { Pages, Section }
import ./every_order { ideas_from }
import ./printout { ideas_in_file }
import ./ticked { Counted, counted }
import ./wide { least_cost }

pub data Allowance { idea: Size, pages: Pages }

// The shelf with a step for each allowance, after those that it has.
pub fn allowing(shelf: WrittenCatalog, allowed: [Allowance]) -> WrittenCatalog {
  look_ups = allowed.map(allowance => Section {
    book: "Look up",
    title: shelf.ideas[allowance.idea],
    notation: none,
    pages: allowance.pages,
    assumes: [],
    teaches: [allowance.idea],
  })

  WrittenCatalog { ..shelf, sections: shelf.sections + look_ups }
}

// What the option allows: any idea in the file that no teaches: line or look up line names.
pub fn with_option(shelf: WrittenCatalog, option: Pages?) -> WrittenCatalog {
  pages = option else return shelf
  named = shelf.sections.flat_map(section => section.teaches)
  untaught = ideas_in_file(shelf).filter(idea => not named.has(idea))
  allowing(shelf, untaught.map(idea => Allowance { idea, pages }))
}

pub type LookUpModel {
  pub readonly books: Counted,  // with no look-ups
  pub readonly allowed: List<Allowance>,
}

// The shelf's look-ups have to come after its books.
pub fn LookUpModel.new(shelf: WrittenCatalog) -> LookUpModel {
  books = shelf.sections.filter(section => section.notation is not none)
  LookUpModel {
    books: counted(WrittenCatalog { ..shelf, sections: books }),
    allowed: shelf.sections[books.size..].map(step => Allowance {
      idea: step.teaches[0],
      pages: step.pages,
    }),
  }
}

fn LookUpModel.knowing(self, look_ups: [Allowance]) -> Counted {
  Counted { ..@books, known: Set.of(@books.known + look_ups.map(each => each.idea)).keys() }
}

fn LookUpModel.goals_reached(self, look_ups: [Allowance]) -> Int {
  ideas = ideas_from(@knowing(look_ups), @books.sections)
  @books.goals.count(goal => ideas.has(goal))
}

// Every set of look-ups that a list may have.
pub fn LookUpModel.last_resorts(self) -> List<List<Allowance>> {
  var sets: List<List<Allowance>> = [[]]
  for allowance in @allowed { sets = sets + sets.map(set => set + [allowance]) }
  most = @goals_reached(@allowed)
  sets.filter(set => {
    @goals_reached(set) == most
      and set.all(left_out => @goals_reached(set.filter(each => each != left_out)) < most)
  })
}

pub fn pages_of(look_ups: [Allowance]) -> Int { look_ups.sum(each => Int(each.pages)) }

pub fn LookUpModel.least_cost(self, switch_cost: Int) -> Int {
  costs = @last_resorts().map(set => pages_of(set) + least_cost(@knowing(set), switch_cost))
  costs.min() else panic("some set is a last resort")
}

pub fn LookUpModel.look_ups_in(self, order: [Size]) -> List<Allowance> {
  order.sorted().filter_map(id => @allowed.get(id - @books.sections.size))
}

// The books, once she knows what the list looks up.
pub fn LookUpModel.books_after(self, order: [Size]) -> Counted { @knowing(@look_ups_in(order)) }
