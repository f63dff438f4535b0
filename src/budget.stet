// Limits a search by its work and not by the clock, so that a file always gives the same list.
//
// Every charge is here. A unit of work is about one look at one section, and each weight is a rough
// count of the looks that something takes as long as. No rule rests on the weights, but they decide
// where a search is cut short. So changing a weight, or where one is charged, changes lists.

// The counts that a pass over a whole task is charged by. What she can't use mustn't change where a
// search stops, so each leaves something out.
pub data Scale {
  sections: Size,  // not the look-ups that Task.new has ruled out
  ideas: Size,     // not the strays, which without_strays has taken out with their look-ups
}

// Making a small list or set, or an entry in a heap, takes about as long as this many looks.
const allocation = 20

pub type Budget { pub readonly left: Int }

pub fn Budget.new(work: Int) -> Budget { Budget { left: work } }

pub fn Budget.is_spent(self) -> Bool { @left <= 0 }

// One look at each of these sections or openings.
pub fn Budget.charge_looks(edit self, count: Size) { @left -= count }

// A walk visits an idea or a section, and follows each of its links.
pub fn Budget.charge_visit(edit self, links: Size) { @left -= 1 + links }

// To see if a section can be skipped, the others and the waiting ticks are gone over a few times.
pub fn Budget.charge_skip_test(edit self, sections: Size, ticks: Size) {
  @left -= 3 * (sections + ticks)
}

// Each section that's priced goes through a heap, and has its background added up. That's taken to
// be a quarter of those chosen. There are also tables to fill, for every section and idea.
pub fn Budget.charge_pricing(edit self, scale: Scale, priced: Size, chosen: Size) {
  @left -= priced * (allocation + chosen / 4) + scale.sections + scale.ideas
}

// Its cuts aside, a bound takes some ten passes over the sections, and one over the ideas.
pub fn Budget.charge_bound(edit self, scale: Scale) { @left -= 10 * scale.sections + scale.ideas }

// A cut begins with new sets of its own.
pub fn Budget.charge_new_cut(edit self) { @left -= allocation }

// Each teacher of an idea in a cut's zone is looked at, and so is what it needs.
pub fn Budget.charge_cut_teachers(edit self, teachers: Size) { @left -= 2 * teachers }

// Each opening looks at every section. Each longer one begins as a copy, which is quicker than
// that.
pub fn Budget.charge_stint(edit self, sections: Size, openings: Size, longer: Size) {
  @left -= openings * sections + longer * (allocation + sections / 8)
}

// To place the look-ups, each step's assumptions are sorted and sought in a map.
pub fn Budget.charge_placing(edit self, steps: Size) { @left -= 10 * steps }
