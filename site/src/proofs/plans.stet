part of plans

proof fn includes_is_transitive(last: [Sheet], middle: [Sheet], first: [Sheet]) {
  require includes(last, middle) and includes(middle, first)
  claim includes(last, first)
}

// If a plan would take too much solvent, so would anything that includes it.
proof fn less_is_poured(wash: Wash, plan: [Sheet]) {
  claim every later: List<Sheet> {
    if includes(later, plan) and is_within(wash.bottles, later) { is_within(wash.bottles, plan) }
  }

  prove every later: List<Sheet> {
    every solvent: Solvent {
      if includes(later, plan) { poured_on(plan, solvent) <= poured_on(later, solvent) }
    }
  } by {
    less_is_poured_on(later[0], plan[0], solvent)
    less_is_poured_on(later[1], plan[1], solvent)
    less_is_poured_on(later[2], plan[2], solvent)
  }
}

proof fn less_is_poured_on(later: Sheet, planned: Sheet, solvent: Solvent) {
  require has_all_of(later, planned)
  claim planned.runs.sum(blend => blend.measures_of(solvent))
    <= later.runs.sum(blend => blend.measures_of(solvent))
}
