// Checks a list that the program has made against the models.
import ./models/every_look_up { LookUpModel, pages_of }
import ./models/every_order { cost_of, one_notation_limits }
import ./models/ticked { is_waited_for }

// Checks the list's look-ups, their places, its cost and the one-notation limit. `file_order` has
// the ideas as they first appear.
pub fn check_list(
  model: LookUpModel,
  file_order: [Size],
  order: [Size],
  cost: Int,
  switch_cost: Int,
) {
  look_ups = model.look_ups_in(order)
  sections = order.filter(id => id < model.books.sections.size)
  expect model.last_resorts().has(look_ups)
  check_places(model, file_order, order, sections)
  expect cost == pages_of(look_ups) + cost_of(model.books.sections, sections, switch_cost)
  for pages in one_notation_limits(model.books_after(order)) {
    expect cost - pages_of(look_ups) <= pages
  }
}

// Each look-up is first if a tick waits for it, and otherwise just before the first of the list's
// sections that assumes it, or last. Those at one place are in the file's order.
fn check_places(model: LookUpModel, file_order: [Size], order: [Size], sections: [Size]) {
  expect order == order.sorted_by(id => {
    if sections.find(id) is some(at) { return (at, Int.max_value()) }
    idea = model.allowed[id - model.books.sections.size].idea
    user = sections.find_where(section => model.books.sections[section].assumes.has(idea))
    place: Int = if is_waited_for(model.books, idea) { -1 } else { user else sections.size }
    (place, file_order.find(idea) else panic("the file has the idea"))
  })
}
