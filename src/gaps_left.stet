// Finds the ideas that are still out of reach once a list's look-ups are known.
import ./after_look_ups { after_look_ups, is_after }
import ./catalog { Catalog }
import ./gaps { Gap, are_gaps, find_gaps, is_reachable }
import ./idea_sets { IdeaId }
import ./route { reaches_goals }
import ./sections { SectionId }
import ./study { covers, is_learned, is_readable, once_is_enough }

// These name just the ideas that are out of reach once the list's look-ups are known. A goal is
// among them only if no other look-ups would have reached it either.
pub spec fn are_gaps_left(catalog: Catalog, order: [SectionId], gaps: [Gap]) -> Bool {
  (any after: Catalog { is_after(catalog, order, after) and are_gaps(after, gaps) })
    and every goal in catalog.goals {
      if goal < catalog.ideas.size {
        (any gap in gaps { gap.idea == goal }) == not is_reachable(catalog, goal)
      }
    }
}

pub fn find_gaps_left(catalog: Catalog, order: [SectionId]) -> List<Gap> {
  proved require is_readable(catalog, order), reaches_goals(catalog, order)
  claim are_gaps_left(catalog, order, result)

  after = after_look_ups(catalog, order)
  proof same_goals(catalog, order, after)
  find_gaps(after)
}

// The list can still be read afterward, and so can the list followed by any other.
proof fn same_goals(catalog: Catalog, order: [SectionId], after: Catalog) {
  require is_after(catalog, order, after),
    is_readable(catalog, order),
    reaches_goals(catalog, order)
  claim every goal in catalog.goals { is_reachable(after, goal) == is_reachable(catalog, goal) }

  // Whatever covers some reading afterward covers it before too, so she learns at least as much.
  prove every at in 0..=order.size, ideas: SpecSet<Int> {
    if covers(after, order[..at], ideas) { covers(catalog, order[..at], ideas) }
  }

  prove is_readable(after, order)
  prove every goal in catalog.goals {
    if is_reachable(catalog, goal) { is_learned(after, order, goal) }
  }

  prove every other: List<SectionId>, idea: IdeaId {
    if is_readable(after, other) and is_learned(after, other, idea) { is_reachable(catalog, idea) }
  } by {
    can_follow(catalog, order, after, other, idea)
  }
}

proof fn can_follow(
  catalog: Catalog,
  order: [SectionId],
  after: Catalog,
  other: [SectionId],
  idea: IdeaId,
) {
  require is_after(catalog, order, after), is_readable(catalog, order)
  claim if is_readable(after, other) and is_learned(after, other, idea) {
    is_reachable(catalog, idea)
  }

  if is_readable(after, other) and is_learned(after, other, idea) {
    prove is_learned(catalog, order + other, idea)
    once_is_enough(catalog, order + other)
  }
}
