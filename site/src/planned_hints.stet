// The hints that come from looking further ahead than one run.
import ./blends { Solvent }
import ./bottles { is_within, poured_on }
import ./evidence { Confusion, confusions, is_told_apart, separates_any }
import ./game { sheet_count }
import ./hints { Hint, can_make, filled_sheet, has_solvent, is_in_doubt, is_well_used }
import ./plans {
  can_reach, empty_plan, includes, is_allowed, is_plan, separating_takes_a_run,
  less_was_poured_before, ways_to_separate,
}
import ./sheets { Sample, Sheet, lanes_on_a_sheet }
import ./wash { Wash }

// The first of the fewest runs that would together separate a spot, if there are any.
pub fn opening_hint(wash: Wash, sheets: [Sheet]) -> Hint? {
  require sheets.size == sheet_count
  claim if result is some(hint) {
    can_make(wash, sheets, hint) and not confusions(wash, sheets).is_empty()
  }

  claim if result is some(hint) and hint.sheet.is_dry() {
    is_well_used(hint.sheet, confusions(wash, sheets))
  }

  claim if result is none {
    every ending: List<Sheet> {
      not can_reach(wash, sheets, ending)
        or not separates_any(wash, ending, confusions(wash, sheets))
    }
  }

  next_run(wash, sheets, try openings(wash, sheets).first())
}

// The ways to separate a first spot. Those with the fewest runs come first, and then those that
// spend the least paper, and then those that separate the most.
fn openings(wash: Wash, sheets: [Sheet]) -> List<List<Sheet>> {
  require sheets.size == sheet_count
  claim every way in result {
    is_plan(wash, sheets, way) and separates_any(wash, way, confusions(wash, sheets))
  }

  claim every ending: List<Sheet> {
    if can_reach(wash, sheets, ending) and separates_any(wash, ending, confusions(wash, sheets)) {
      any way in result { includes(ending, way) }
    }
  }

  confused = confusions(wash, sheets)
  plan = empty_plan(wash, sheets) else return []
  ways_to_separate(wash, sheets, plan, confused).sorted_by(
    way => (
      way.sum(sheet => sheet.runs.size),
      way.count(sheet => not sheet.is_dry()),
      -confused.count(spot => is_told_apart(wash, way, spot.sample, spot.dye)),
    )
  )
}

// One of the way's runs. The stain's goes first, so that no sheet loses its rings on the way.
fn next_run(wash: Wash, sheets: [Sheet], way: List<Sheet>) -> Hint {
  proved require is_plan(wash, sheets, way) and separates_any(wash, way, confusions(wash, sheets))
  claim can_make(wash, sheets, result)
  claim if result.sheet.is_dry() { is_well_used(result.sheet, confusions(wash, sheets)) }

  confused = confusions(wash, sheets)
  proof separating_takes_a_run(wash, sheets, way, confused)
  to_run = List.filled_by(sheet_count, i => i).filter(i => way[i].runs.size > sheets[i].runs.size)
  index = to_run.first_where(i => way[i].lanes.has(:stain)) else to_run[0]
  (own, planned) = (sheets[index], way[index])
  sheet = if own.is_dry() { topped_up(planned.lanes, own.lanes, confused) } else { own }
  hint = Hint { index, sheet, blend: planned.runs[own.runs.size] }

  // The rest of the plan can still be carried out, with whatever has been added to that sheet.
  spec ending = way.with_item_at(index, Sheet { lanes: sheet.lanes, runs: planned.runs })
  prove can_reach(wash, hint.made_on(sheets), ending)
  proof can_be_poured(wash, sheets, hint, ending)
  prove is_allowed(own, planned) and planned.runs.size > own.runs.size
  prove hint.sheet.can_run(hint.blend)
  hint
}

// A dry sheet with the planned dabs, whose other lanes are filled as they usually are.
fn topped_up(planned: [Sample], own: [Sample], confused: [Confusion]) -> Sheet {
  proved require planned.size <= lanes_on_a_sheet
  proved require every sample in planned { sample == :stain or is_in_doubt(sample, confused) }
  claim result.is_dry() and is_well_used(result, confused)
  claim every sample in planned { result.lanes.has(sample) }

  garments = planned.filter(sample => is_in_doubt(sample, confused))
  if garments.size == lanes_on_a_sheet { return Sheet { lanes: garments } }
  spec first = garments
  dabs = garments + own.filter(sample => not garments.has(sample))
  prove dabs.filter(sample => is_in_doubt(sample, confused)).starts_with(first)
  filled_sheet(dabs, confused)
}

// A run that leads to an ending within the bottles can itself be poured.
proof fn can_be_poured(wash: Wash, sheets: [Sheet], hint: Hint, ending: [Sheet]) {
  require sheets.size == sheet_count and not hint.sheet.is_turned()
  require hint.sheet.runs == sheets[hint.index].runs
  require can_reach(wash, hint.made_on(sheets), ending)
  claim has_solvent(wash, sheets, hint.blend)

  less_was_poured_before(wash, hint.made_on(sheets), ending)
  prove every solvent: Solvent {
    poured_on(hint.made_on(sheets), solvent)
      == poured_on(sheets, solvent) + hint.blend.measures_of(solvent)
  }
}
