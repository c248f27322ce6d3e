// The terms in which the hints' claims are stated. None of this is ever run.
import ./blends { Blend }
import ./evidence { Confusion, confusions }
import ./game { SheetIndex, sheet_count }
import ./hints { Hint, has_solvent, separated_by }
import ./plans { is_solvable }
import ./sheets { Sheet, lanes_on_a_sheet }
import ./wash { Wash }

// Whether the run is allowed, can be poured, and changes no dab on a sheet that has been run.
pub spec fn can_make(wash: Wash, sheets: [Sheet], hint: Hint) -> Bool {
  sheets.size == sheet_count
    and hint.sheet.can_run(hint.blend)
    and has_solvent(wash, sheets, hint.blend)
    and (hint.sheet == sheets[hint.index] or hint.sheet.is_dry() and sheets[hint.index].is_dry())
}

// Whether the run would throw away the chance to leave nothing confused. Any other is safe.
pub spec fn spoils(wash: Wash, sheets: [Sheet], hint: Hint) -> Bool {
  is_solvable(wash, sheets)
    and sheets.size == sheet_count
    and not hint.sheet.is_turned()
    and not is_solvable(wash, hint.made_on(sheets))
}

// Whether each blend that would separate more than this many spots on the sheet spoils the wash.
pub spec fn no_safe_run_beats(
  count: Int,
  wash: Wash,
  sheets: [Sheet],
  index: SheetIndex,
  sheet: Sheet,
) -> Bool {
  every blend: Blend {
    separated_by(wash, sheets, sheet, blend).size <= count
      or spoils(wash, sheets, Hint { index, sheet, blend })
  }
}

// Whether the sheet has all of the confused spots, or else is full of samples that it needs.
pub spec fn is_well_used(sheet: Sheet, confused: [Confusion]) -> Bool {
  (every spot in confused { sheet.lanes.has(spot.sample) })
    or sheet.lanes.size == lanes_on_a_sheet and every sample in sheet.lanes {
      sample == :stain or any spot in confused { spot.sample == sample }
    }
}

// Whether the hint keeps the greedy hint's rules, except where they would spoil the wash. No blend
// separates more on its sheet, and it spends dry paper only if no turn would help, and uses it
// well.
pub spec fn is_greedy_where_safe(wash: Wash, sheets: [Sheet], hint: Hint) -> Bool {
  count = separated_by(wash, sheets, hint.sheet, hint.blend).size
  has_no_useful_turn = every index in 0..sheet_count {
    sheets.size == sheet_count
      and (sheets[index].is_dry() or no_safe_run_beats(0, wash, sheets, index, sheets[index]))
  }

  no_safe_run_beats(count, wash, sheets, hint.index, hint.sheet)
    and (not hint.sheet.is_dry()
      or has_no_useful_turn and is_well_used(hint.sheet, confusions(wash, sheets)))
}
