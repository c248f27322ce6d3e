// The hints that come from looking further ahead than one run. `safe_hint` is for a wash that can
// still be solved, and `salvage_hint` for one that can't.
import ./blends { Blend, Solvent }
import ./bottles { poured_on }
import ./evidence { confusions, is_settled, is_told_apart, separates_any }
import ./game { SheetIndex, sheet_count }
import ./hint_dabs { dabs_for_plan, usual_dabs }
import ./hint_rules { can_make, is_greedy_where_safe, is_well_used, no_safe_run_beats, spoils }
import ./hints { Hint, has_solvent, separated_by, sheet_to_dab, sheets_to_turn }
import ./plans {
  Outcome, Plan, Way, can_reach, can_solve, empty_plan, find_solution, includes, is_allowed,
  is_dead_end, is_plan, is_solvable, less_was_poured_before, more_dabs_keep_it_settled,
  separating_takes_a_run, settling_separates, ways_to_separate,
}
import ./sheets { Sheet }
import ./wash { Wash }

// A run after which the wash can still be solved. It separates something by itself if any such run
// does. Otherwise it's one of the fewest that together would, so the hints that follow rely on it.
pub fn safe_hint(wash: Wash, sheets: [Sheet], at_hand: SheetIndex) -> Hint? {
  proved require is_solvable(wash, sheets)
  claim (result is none) == confusions(wash, sheets).is_empty()
  claim if result is some(hint) {
    can_make(wash, sheets, hint)
      and is_solvable(wash, hint.made_on(sheets))
      and is_greedy_where_safe(wash, sheets, hint)
  }

  to_turn = sheets_to_turn(sheets, at_hand)
  for at, index in to_turn {
    invariant every tried in to_turn[..at] {
      no_safe_run_beats(0, wash, sheets, tried, sheets[tried])
    }

    if best_safe_run(wash, sheets, index, sheets[index]) is some(hint) { return hint }
  }

  confused = confusions(wash, sheets)
  if sheet_to_dab(sheets, at_hand) is some(index) {
    usual = usual_dabs(sheets[index].lanes, confused)
    if best_safe_run(wash, sheets, index, usual) is some(hint) { return hint }
  }

  // It takes other dabs, or more than one run.
  ways = ranked_ways(wash, sheets)
  for at, way in ways {
    invariant every tried in ways[..at] { is_dead_end(wash, sheets, tried) }

    hint = next_run_of(wash, sheets, way, find_solution(wash, sheets, way) else continue)
    return best_safe_run(wash, sheets, hint.index, hint.sheet) else hint
  }

  prove every outcome: Outcome {
    if is_settled(wash, outcome) and not confused.is_empty() {
      separates_any(wash, outcome, confused)
    }
  } by {
    settling_separates(wash, sheets, outcome, confused[0], confused)
  }

  none
}

// As the greedy hint's `best_run`, but it passes over any run that would spoil the wash.
fn best_safe_run(wash: Wash, sheets: [Sheet], index: SheetIndex, sheet: Sheet) -> Hint? {
  proved require is_solvable(wash, sheets)
  claim if result is none { no_safe_run_beats(0, wash, sheets, index, sheet) }
  claim if result is some(hint) {
    count = separated_by(wash, sheets, sheet, hint.blend).size
    hint == Hint { index, sheet, blend: hint.blend }
      and count > 0
      and not spoils(wash, sheets, hint)
      and no_safe_run_beats(count, wash, sheets, index, sheet)
  }

  var best: Blend? = none, most = 0
  for at, blend in Blend.all {
    invariant (best is none) == (most == 0) and most >= 0
    invariant if best is some(chosen) {
      most == separated_by(wash, sheets, sheet, chosen).size
        and not spoils(wash, sheets, Hint { index, sheet, blend: chosen })
    }

    invariant every tried: Blend {
      Int(tried) >= at
        or separated_by(wash, sheets, sheet, tried).size <= most
        or spoils(wash, sheets, Hint { index, sheet, blend: tried })
    }

    count = separated_by(wash, sheets, sheet, blend).size
    if count > most and can_solve(wash, Hint { index, sheet: copy sheet, blend }.made_on(sheets)) {
      (best, most) = (blend, count)
    }
  }

  Hint { index, sheet, blend: try best }
}

// The first of the fewest runs that would together separate a spot, if there are any. It takes no
// care for what could be separated after that.
pub fn salvage_hint(wash: Wash, sheets: [Sheet]) -> Hint? {
  require sheets.size == sheet_count
  claim if result is some(hint) {
    can_make(wash, sheets, hint) and not confusions(wash, sheets).is_empty()
  }

  claim if result is some(hint) and hint.sheet.is_dry() {
    is_well_used(hint.sheet, confusions(wash, sheets))
  }

  claim if result is none {
    every outcome: Outcome {
      not can_reach(wash, sheets, outcome)
        or not separates_any(wash, outcome, confusions(wash, sheets))
    }
  }

  way = try ranked_ways(wash, sheets).first()
  next_run_of(wash, sheets, way, way)
}

// The ways to separate a first spot. Those with the fewest runs come first, and then those that
// spend the least paper, and then those that separate the most.
fn ranked_ways(wash: Wash, sheets: [Sheet]) -> List<Way> {
  require sheets.size == sheet_count
  claim every way in result {
    is_plan(wash, sheets, way) and separates_any(wash, way, confusions(wash, sheets))
  }

  claim every outcome: Outcome {
    if can_reach(wash, sheets, outcome) and separates_any(wash, outcome, confusions(wash, sheets)) {
      any way in result { includes(outcome, way) }
    }
  }

  confused = confusions(wash, sheets)
  plan = empty_plan(wash, sheets) else return []
  ways_to_separate(wash, sheets, plan, confused).sorted_by(
    way => (
      way.sum(sheet => sheet.runs.size),
      way.count(sheet => not sheet.is_dry()),
      -confused.count(spot => is_told_apart(wash, way, spot.sample, spot.dye)),
    )
  )
}

// One of the way's runs, dabbed for the whole plan. The stain's goes first, which keeps the rings.
fn next_run_of(wash: Wash, sheets: [Sheet], way: Way, plan: Plan) -> Hint {
  proved require is_plan(wash, sheets, way) and separates_any(wash, way, confusions(wash, sheets))
  proved require is_plan(wash, sheets, plan) and includes(plan, way)
  claim can_make(wash, sheets, result)
  claim if is_settled(wash, plan) { is_solvable(wash, result.made_on(sheets)) }
  claim if result.sheet.is_dry() { is_well_used(result.sheet, confusions(wash, sheets)) }

  confused = confusions(wash, sheets)
  proof separating_takes_a_run(wash, sheets, way, confused)
  to_run = List.filled_by(sheet_count, i => i).filter(i => way[i].runs.size > sheets[i].runs.size)
  index = to_run.first_where(i => way[i].lanes.has(:stain)) else to_run[0]
  (own, planned) = (sheets[index], plan[index])
  sheet = if own.is_dry() { dabs_for_plan(planned.lanes, own.lanes, confused) } else { own }
  hint = Hint { index, sheet, blend: planned.runs[own.runs.size] }

  // The rest of the plan can still be carried out, with whatever has been added to that sheet.
  spec outcome = plan.with_item_at(index, Sheet { lanes: sheet.lanes, runs: planned.runs })
  prove includes(outcome, plan)
  proof more_dabs_keep_it_settled(wash, plan, outcome)
  prove can_reach(wash, hint.made_on(sheets), outcome)
  proof can_be_poured(wash, sheets, hint, outcome)
  prove is_allowed(own, planned) and planned.runs.size > own.runs.size
  prove hint.sheet.can_run(hint.blend)
  hint
}

// A run that leads to an outcome within the bottles can itself be poured.
proof fn can_be_poured(wash: Wash, sheets: [Sheet], hint: Hint, outcome: Outcome) {
  require sheets.size == sheet_count and not hint.sheet.is_turned()
  require hint.sheet.runs == sheets[hint.index].runs
  require can_reach(wash, hint.made_on(sheets), outcome)
  claim has_solvent(wash, sheets, hint.blend)

  less_was_poured_before(wash, hint.made_on(sheets), outcome)
  prove every solvent: Solvent {
    poured_on(hint.made_on(sheets), solvent)
      == poured_on(sheets, solvent) + hint.blend.measures_of(solvent)
  }
}
