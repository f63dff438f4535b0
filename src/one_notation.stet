// What it takes to reach the goals without ever changing notation.
import ./catalog { Catalog, IdeaId, NotationId, SectionId }
import ./cost { pages_in }
import ./gaps { is_reachable }
import ./route { reaches_goals }
import ./study { is_readable }

// The notation's sections reach every reachable goal by themselves.
spec fn is_enough(catalog: Catalog, notation: NotationId) -> Bool {
  any order: List<SectionId> {
    is_readable(catalog, order)
      and reaches_goals(catalog, order)
      and every id in order { catalog.sections.get(id)?.notation == notation }
  }
}

// She doesn't know the idea, and it's a reachable goal or one of these sections assumes it.
spec fn is_wanted(catalog: Catalog, sections: [SectionId], idea: IdeaId) -> Bool {
  not catalog.known.has(idea)
    and ((catalog.goals.has(idea) and is_reachable(catalog, idea)) or any id in sections {
      id < catalog.sections.size and catalog.sections[id].assumes.has(idea)
    })
}

// These include all of the notation's sections that the goals rest on. The shortest such list has
// just those.
spec fn holds_up_goals(catalog: Catalog, notation: NotationId, sections: [SectionId]) -> Bool {
  every id, section in catalog.sections {
    if section.notation == notation
        and (any idea in section.teaches { is_wanted(catalog, sections, idea) }) {
      sections.has(id)
    }
  }
}

// In no notation that's enough do the goals rest on fewer pages than `cost`.
pub spec fn rivals_each_notation(catalog: Catalog, cost: Int) -> Bool {
  every notation: NotationId, sections: List<SectionId> {
    if is_enough(catalog, notation) and holds_up_goals(catalog, notation, sections) {
      cost <= pages_in(catalog, sections)
    }
  }
}
