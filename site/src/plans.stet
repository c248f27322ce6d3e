// Looks ahead, to what the paper and solvent that are left could still show.
import ./blends { Blend, Solvent }
import ./bottles { is_within, poured_on }
import ./comparisons {
  Comparison, comparing_separates, comparisons_for, has_had, has_made, is_parting,
  separating_compares,
}
import ./dyes { Dye }
import ./evidence {
  Confusion, confusions, evidence_lasts, is_confused, is_settled, is_told_apart, separates_any,
  stands_apart,
}
import ./game { SheetIndex, sheet_count }
import ./sheets { Sample, Sheet, lanes_on_a_sheet }
import ./wash { Wash }

part proofs/plans

// The three sheets as they might be after any more dabs and runs, which `can_reach` tests. The
// claims use these to speak of all that a player could do.
pub type Outcome = List<Sheet>

// An outcome that the search has built, with only the dabs that it needs, which `is_plan` tests.
// One that leaves nothing confused is a solution.
pub type Plan = Outcome

// A plan that adds to an earlier one, so as to tell one more spot apart. The search goes from each
// way to the next, until it has a solution.
pub type Way = Plan

// Whether the paper and solvent could end up like this. It doesn't matter what's on a dry sheet,
// since dabs can be taken off.
pub spec fn can_reach(wash: Wash, sheets: [Sheet], outcome: Outcome) -> Bool {
  sheets.size == sheet_count
    and outcome.size == sheet_count
    and is_within(wash.bottles, outcome)
    and every i, sheet in sheets { outcome[i].follows(sheet) }
}

// Whether the paper and solvent that are left could leave nothing confused.
pub spec fn is_solvable(wash: Wash, sheets: [Sheet]) -> Bool {
  any outcome: Outcome {
    can_reach(wash, sheets, outcome) and is_settled(wash, outcome)
  }
}

// Whether the plan's dabs and runs are all allowed, and it dabs nothing that isn't needed.
pub spec fn is_plan(wash: Wash, sheets: [Sheet], plan: Plan) -> Bool {
  can_reach(wash, sheets, plan) and every i, sheet in sheets {
    is_allowed(sheet, plan[i])
      and (not sheet.is_dry() or every sample in plan[i].lanes { is_needed(wash, sheets, sample) })
  }
}

pub spec fn is_allowed(start: Sheet, planned: Sheet) -> Bool {
  has_new_runs = planned.runs.size > start.runs.size
  planned.follows(start)
    and (not has_new_runs or not planned.lanes.is_empty())
    and (not has_new_runs or not planned.is_turned() or planned.runs[0] != planned.runs[1])
    and (not start.is_dry() or planned.lanes.all_distinct(sample => sample))
}

pub spec fn is_needed(wash: Wash, sheets: [Sheet], sample: Sample) -> Bool {
  sample == :stain or any dye: Dye { is_confused(wash, sheets, Confusion { sample, dye }) }
}

// Whether each of the later sheets has all of its planned dabs and runs, in any order.
pub fn includes(later: [Sheet], plan: Plan) -> Bool {
  later.size == sheet_count
    and plan.size == sheet_count
    and has_all_of(later[0], plan[0])
    and has_all_of(later[1], plan[1])
    and has_all_of(later[2], plan[2])
}

fn has_all_of(later: Sheet, planned: Sheet) -> Bool {
  planned.runs.all(blend => later.runs.has(blend))
    and (not planned.is_turned()
      or later.is_turned() and later.runs.all(blend => planned.runs.has(blend)))
    and planned.lanes.all(sample => later.lanes.has(sample))
}

// The plan that has no dabs or runs yet. There's none if the sheets have had too much solvent.
pub fn empty_plan(wash: Wash, sheets: [Sheet]) -> Plan? {
  require sheets.size == sheet_count
  claim if result is some(plan) { is_plan(wash, sheets, plan) }
  claim every outcome: Outcome {
    if can_reach(wash, sheets, outcome) { result is some(plan) and includes(outcome, plan) }
  }

  plan = sheets.map(sheet => if sheet.is_dry() { Sheet {} } else { sheet })
  proof less_is_poured(wash, plan)
  if is_within(wash.bottles, plan) { plan } else { none }
}

pub fn can_solve(wash: Wash, sheets: [Sheet]) -> Bool {
  require sheets.size == sheet_count
  claim result == is_solvable(wash, sheets)

  empty_plan(wash, sheets) is some(plan) and find_solution(wash, sheets, plan) is not none
}

// Whether nothing that could be added to the plan would settle the wash.
pub spec fn is_dead_end(wash: Wash, sheets: [Sheet], plan: Plan) -> Bool {
  every outcome: Outcome {
    not (can_reach(wash, sheets, outcome) and includes(outcome, plan) and is_settled(wash, outcome))
  }
}

// Adds to the plan until it leaves nothing confused, if there's any way to.
pub fn find_solution(wash: Wash, sheets: [Sheet], plan: Plan) -> Plan? {
  proved require is_plan(wash, sheets, plan)
  claim if result is some(solution) {
    is_plan(wash, sheets, solution) and includes(solution, plan) and is_settled(wash, solution)
  }

  claim if result is none { is_dead_end(wash, sheets, plan) }

  confused = confusions(wash, plan)

  // Every spot has to be dealt with, and beginning with one that has few ways keeps the search
  // small.
  spot = confused.min_by(spot => {
    (
      plan.count(sheet => sheet.lanes.has(spot.sample) and not sheet.is_turned()),
      Blend.all.count(blend => stands_apart(spot.dye, wash.stain, [blend])),
    )
  }) else return plan

  // Any one of a garment's stray dyes would clear it.
  strays = confused.filter(other => other.sample == spot.sample and not wash.stain.has(other.dye))
  spots = if strays.is_empty() { [spot].list() } else { strays }
  prove every other in spots { is_confused(wash, sheets, other) } by {
    confusion_only_shrinks(wash, sheets, plan, other)
  }

  ways = ways_to_separate(wash, sheets, plan, spots)
  for at, way in ways {
    // Any solution includes one of the ways, so if they're all dead ends, so is the plan.
    invariant every tried in ways[..at] { is_dead_end(wash, sheets, tried) }

    if find_solution(wash, sheets, way) is some(solution) {
      proof includes_is_transitive(solution, way, plan)
      return solution
    }
  }

  prove every outcome: Outcome {
    if is_settled(wash, outcome) { separates_any(wash, outcome, spots) }
  } by {
    settling_separates(wash, plan, outcome, spot, spots)
  }

  none
}

// Whether these ways each add to the plan and tell one of the spots apart, and anything else that
// does so includes one of them.
pub spec fn are_the_ways(
  wash: Wash,
  sheets: [Sheet],
  plan: Plan,
  spots: [Confusion],
  ways: [Way],
) -> Bool {
  (every way in ways {
    is_plan(wash, sheets, way) and includes(way, plan) and separates_any(wash, way, spots)
  })
    and every outcome: Outcome {
      if can_reach(wash, sheets, outcome)
          and includes(outcome, plan)
          and separates_any(wash, outcome, spots) {
        any way in ways { includes(outcome, way) }
      }
    }
}

// Each way of adding to the plan that tells one of these spots apart, with the fewest runs first.
pub fn ways_to_separate(wash: Wash, sheets: [Sheet], plan: Plan, spots: [Confusion]) -> List<Way> {
  proved require is_plan(wash, sheets, plan)
  proved require every spot in spots { is_confused(wash, sheets, spot) }
  claim are_the_ways(wash, sheets, plan, spots, result)

  var ways = List<Way>()
  for at, spot in spots {
    invariant every way in ways {
      is_plan(wash, sheets, way) and includes(way, plan) and separates_any(wash, way, spots)
    }

    invariant every outcome: Outcome {
      if can_reach(wash, sheets, outcome)
          and includes(outcome, plan)
          and separates_any(wash, outcome, spots[..at]) {
        any way in ways { includes(outcome, way) }
      }
    }

    ways.append(ways_for(wash, sheets, plan, spot))
  }

  least_of(ways)
}

// Leaves out each way that only adds to another, which keeps a search small.
fn least_of(ways: [Way]) -> List<Way> {
  claim every way in result { ways.has(way) }
  claim every outcome: Outcome {
    if any way in ways { includes(outcome, way) } {
      any way in result { includes(outcome, way) }
    }
  }

  sorted =
    ways.sorted_by(way => (way.sum(sheet => sheet.runs.size), way.sum(sheet => sheet.lanes.size)))
  var least = List<Way>()
  for at, way in sorted {
    invariant every seen in sorted[..at] {
      any kept in least { seen == kept or includes(seen, kept) }
    }

    if not least.any(kept => includes(way, kept)) { least.push(way) }
  }

  prove every outcome: Outcome {
    every way in ways {
      every kept in least {
        if includes(outcome, way) and includes(way, kept) { includes(outcome, kept) }
      }
    }
  } by {
    includes_is_transitive(outcome, way, kept)
  }

  least
}

fn ways_for(wash: Wash, sheets: [Sheet], plan: Plan, spot: Confusion) -> List<Way> {
  proved require is_plan(wash, sheets, plan) and is_confused(wash, sheets, spot)
  claim every way in result {
    is_plan(wash, sheets, way)
      and includes(way, plan)
      and is_told_apart(wash, way, spot.sample, spot.dye)
  }

  claim every outcome: Outcome {
    if can_reach(wash, sheets, outcome)
        and includes(outcome, plan)
        and is_told_apart(wash, outcome, spot.sample, spot.dye) {
      any way in result { includes(outcome, way) }
    }
  }

  comparisons = comparisons_for(spot.dye, wash.stain)
  var ways = List<Way>()
  for at, comparison in comparisons {
    invariant every outcome: Outcome {
      if can_reach(wash, sheets, outcome)
          and includes(outcome, plan)
          and any tried in comparisons[..at] { has_made(outcome, spot.sample, tried) } {
        any way in ways { includes(outcome, way) }
      }
    }

    if with_comparison(wash, sheets, plan, spot.sample, comparison) is some(way) {
      proof comparing_separates(wash, way, spot, comparison)
      ways.push(way)
    }
  }

  prove every outcome: Outcome {
    if outcome.size == sheet_count and is_told_apart(wash, outcome, spot.sample, spot.dye) {
      any comparison in comparisons { has_made(outcome, spot.sample, comparison) }
    }
  } by {
    separating_compares(wash, outcome, spot)
  }

  ways
}

fn with_comparison(
  wash: Wash,
  sheets: [Sheet],
  plan: Plan,
  sample: Sample,
  comparison: Comparison,
) -> Way? {
  proved require is_plan(wash, sheets, plan) and is_needed(wash, sheets, sample)
  claim if result is some(way) {
    is_plan(wash, sheets, way) and includes(way, plan) and has_made(way, sample, comparison)
  }

  claim every outcome: Outcome {
    if can_reach(wash, sheets, outcome)
        and includes(outcome, plan)
        and has_made(outcome, sample, comparison) {
      result is some(way) and includes(outcome, way)
    }
  }

  half = try with_sample_run(wash, sheets, plan, comparison.own, sample, comparison.blends)
  way = try with_sample_run(wash, sheets, half, comparison.reference, :stain, comparison.blends)
  proof includes_is_transitive(way, half, plan)
  way
}

// The plan with the sample and both blends on one of its sheets, if there's the room and solvent.
fn with_sample_run(
  wash: Wash,
  sheets: [Sheet],
  plan: Plan,
  index: SheetIndex,
  sample: Sample,
  blends: (Blend, Blend),
) -> Plan? {
  proved require is_plan(wash, sheets, plan) and is_needed(wash, sheets, sample)
  claim if result is some(longer) {
    is_plan(wash, sheets, longer)
      and includes(longer, plan)
      and has_had(longer[index], sample, blends)
  }

  claim every outcome: Outcome {
    if can_reach(wash, sheets, outcome)
        and includes(outcome, plan)
        and has_had(outcome[index], sample, blends) {
      result is some(longer) and includes(outcome, longer)
    }
  }

  sheet = try sheet_with_sample_run(sheets[index], plan[index], sample, blends)
  var longer = copy plan
  longer[index] = sheet
  proof less_is_poured(wash, longer)
  if is_within(wash.bottles, longer) { longer } else { none }
}

// `start` is the sheet as it is now. Only a dry one can have new dabs.
fn sheet_with_sample_run(
  start: Sheet,
  planned: Sheet,
  sample: Sample,
  blends: (Blend, Blend),
) -> Sheet? {
  proved require is_allowed(start, planned)
  claim if result is some(sheet) {
    is_allowed(start, sheet)
      and has_all_of(sheet, planned)
      and has_had(sheet, sample, blends)
      and every other in sheet.lanes { other == sample or planned.lanes.has(other) }
  }

  claim every last: Sheet {
    if last.follows(start) and has_all_of(last, planned) and has_had(last, sample, blends) {
      result is some(sheet) and has_all_of(last, sheet)
    }
  }

  is_dabbed = planned.lanes.has(sample)
  if not is_dabbed and (not start.is_dry() or planned.lanes.size == lanes_on_a_sheet) {
    prove every last: Sheet {
      if start.is_dry() and has_all_of(last, planned) { not last.lanes.has(sample) }
    } by {
      pigeonhole(planned.lanes, lane => lane, last.lanes)
    }

    return none
  }

  var sheet = copy planned
  for blend in [blends.0, blends.1] {
    if sheet.runs.has(blend) { continue }
    if sheet.is_turned() { return none }
    sheet.runs.push(blend)
  }

  if not is_dabbed { sheet.lanes.push(sample) }
  sheet
}
