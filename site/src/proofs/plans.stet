part of plans

proof fn includes_is_transitive(last: [Sheet], middle: [Sheet], first: [Sheet]) {
  require includes(last, middle) and includes(middle, first)
  claim includes(last, first)
}

// If a plan would take too much solvent, so would anything that includes it.
proof fn less_is_poured(wash: Wash, plan: Plan) {
  claim every later: Outcome {
    if includes(later, plan) and is_within(wash.bottles, later) { is_within(wash.bottles, plan) }
  }

  prove every later: Outcome {
    every solvent: Solvent {
      if includes(later, plan) { poured_on(plan, solvent) <= poured_on(later, solvent) }
    }
  } by {
    less_is_poured_on(later[0], plan[0], solvent)
    less_is_poured_on(later[1], plan[1], solvent)
    less_is_poured_on(later[2], plan[2], solvent)
  }
}

proof fn less_is_poured_on(later: Sheet, planned: Sheet, solvent: Solvent) {
  require has_all_of(later, planned)
  claim planned.runs.sum(blend => blend.measures_of(solvent))
    <= later.runs.sum(blend => blend.measures_of(solvent))
}

pub proof fn less_was_poured_before(wash: Wash, sheets: [Sheet], outcome: Outcome) {
  require can_reach(wash, sheets, outcome)
  claim is_within(wash.bottles, sheets)

  prove every solvent: Solvent { poured_on(sheets, solvent) <= poured_on(outcome, solvent) }
}

// Dabs alone separate nothing.
pub proof fn separating_takes_a_run(wash: Wash, sheets: [Sheet], way: Way, spots: [Confusion]) {
  require can_reach(wash, sheets, way) and separates_any(wash, way, spots)
  require every spot in spots { is_confused(wash, sheets, spot) }
  claim any i in 0..sheet_count { way[i].runs.size > sheets[i].runs.size }

  if every i in 0..sheet_count { way[i].runs.size <= sheets[i].runs.size } {
    prove every spot in spots { not is_told_apart(wash, way, spot.sample, spot.dye) } by {
      if is_told_apart(wash, way, spot.sample, spot.dye) { evidence_lasts(wash, way, sheets, spot) }
    }
  }
}

proof fn confusion_only_shrinks(wash: Wash, sheets: [Sheet], later: [Sheet], spot: Confusion) {
  require can_reach(wash, sheets, later) and is_confused(wash, later, spot)
  claim is_confused(wash, sheets, spot)

  prove every dye: Dye {
    if is_told_apart(wash, sheets, spot.sample, dye) {
      is_told_apart(wash, later, spot.sample, dye)
    }
  } by {
    evidence_lasts(wash, sheets, later, Confusion { sample: spot.sample, dye })
  }
}

// A spot stops being confused only when it's told apart, or a stray one in its garment is.
pub proof fn settling_separates(
  wash: Wash,
  sheets: [Sheet],
  outcome: Outcome,
  spot: Confusion,
  spots: [Confusion],
) {
  require is_confused(wash, sheets, spot) and is_settled(wash, outcome)
  require spots.has(spot) or any other in spots {
    other.sample == spot.sample
      and not wash.stain.has(other.dye)
      and is_confused(wash, sheets, other)
  }

  require every other: Confusion {
    if other.sample == spot.sample
        and not wash.stain.has(other.dye)
        and is_confused(wash, sheets, other) {
      spots.has(other)
    }
  }

  claim separates_any(wash, outcome, spots)
}

pub proof fn more_dabs_keep_it_settled(wash: Wash, plan: Plan, later: [Sheet]) {
  require includes(later, plan)
  claim if is_settled(wash, plan) { is_settled(wash, later) }

  prove every spot: Confusion {
    if is_told_apart(wash, plan, spot.sample, spot.dye) {
      is_told_apart(wash, later, spot.sample, spot.dye)
    }
  } by {
    more_dabs_keep_it_apart(wash, plan, later, spot)
  }
}

proof fn more_dabs_keep_it_apart(wash: Wash, plan: Plan, later: [Sheet], spot: Confusion) {
  require includes(later, plan) and is_told_apart(wash, plan, spot.sample, spot.dye)
  claim is_told_apart(wash, later, spot.sample, spot.dye)

  if not stands_apart(spot.dye, wash.stain, []) {
    separating_compares(wash, plan, spot)
    prove every made: Comparison {
      if has_made(plan, spot.sample, made) and is_parting(spot.dye, wash.stain, made.blends) {
        is_told_apart(wash, later, spot.sample, spot.dye)
      }
    } by {
      comparing_separates(wash, later, spot, made)
    }
  }
}
