// Limits a search by its work and not by the clock, so that a file always gives the same list.

// A unit of work is about one look at one section.
pub type Budget { pub readonly left: Int }

pub fn Budget.new(work: Int) -> Budget { Budget { left: work } }

pub fn Budget.spend(edit self, work: Int) { @left -= work }

pub fn Budget.is_spent(self) -> Bool { @left <= 0 }
