// The hints that look no further ahead than one run.
import ./blends { Blend }
import ./evidence { confusions }
import ./game { SheetIndex, sheet_count }
import ./hint_dabs { dry_paper_is_no_use, filled_sheet, is_in_doubt, redabbed_sheet }
import ./hint_rules { can_make, is_well_used }
import ./hints { Hint, separated_by }
import ./sheets { Sheet, lanes_on_a_sheet }
import ./wash { Wash }

// The run that does best by itself, with no thought for those that will follow.
pub fn greedy_hint(wash: Wash, sheets: [Sheet], at_hand: SheetIndex) -> Hint? {
  require sheets.size == sheet_count

  claim if result is some(hint) { can_make(wash, sheets, hint) }

  // It separates something that's confused, and no other blend would separate more on that sheet.
  claim if result is some(hint) {
    count = separated_by(wash, sheets, hint.sheet, hint.blend).size
    count > 0 and every blend: Blend { separated_by(wash, sheets, hint.sheet, blend).size <= count }
  }

  // It wastes no paper. It spends a dry sheet only if no turn would help, and then leaves off a
  // confused spot only if the sheet has no lane to spare.
  claim if result is some(hint) and hint.sheet.is_dry() {
    every sheet in sheets {
      sheet.is_dry() or every blend: Blend { separated_by(wash, sheets, sheet, blend).is_empty() }
    }
  }

  claim if result is some(hint) and hint.sheet.is_dry() {
    is_well_used(hint.sheet, confusions(wash, sheets))
  }

  // There's a hint whenever one of the sheets, as it stands, could separate something.
  claim if result is none {
    every sheet in sheets {
      every blend: Blend { separated_by(wash, sheets, sheet, blend).is_empty() }
    }
  }

  // There's also one whenever a dry sheet could, with any dabs at all.
  claim if result is none and any sheet in sheets { sheet.is_dry() } {
    every dabbed: Sheet {
      every blend: Blend {
        not dabbed.is_dry() or separated_by(wash, sheets, dabbed, blend).is_empty()
      }
    }
  }

  // Unless solvent is short, that's while any spot is confused and any sheet is dry.
  claim if result is none and wash.cycle != :eco {
    confusions(wash, sheets).is_empty() or every sheet in sheets { not sheet.is_dry() }
  }

  if find_turn(wash, sheets, at_hand) is some(hint) { return hint }

  index = if sheets[at_hand].is_dry() {
    at_hand
  } else {
    try sheets.find_where(sheet => sheet.is_dry())
  }

  // The stain needn't push a garment off a full sheet, if it can be compared from another.
  (own, confused) = (sheets[index], confusions(wash, sheets))
  is_full =
    own.lanes.size == lanes_on_a_sheet and own.lanes.all(sample => is_in_doubt(sample, confused))
  if is_full and best_blend(wash, sheets, own) is some(blend) {
    return Hint { index, sheet: own, blend }
  }

  filled = filled_sheet(own.lanes, confused)
  if best_blend(wash, sheets, filled) is some(blend) { return Hint { index, sheet: filled, blend } }

  sheet = redabbed_sheet(wash, sheets, filled) else {
    proof dry_paper_is_no_use(wash, sheets)
    return none
  }

  Hint { index, sheet, blend: try best_blend(wash, sheets, sheet) }
}

// A turn that would separate something, on the sheet at hand if possible.
fn find_turn(wash: Wash, sheets: [Sheet], at_hand: SheetIndex) -> Hint? {
  require sheets.size == sheet_count

  if not sheets[at_hand].is_dry() and best_blend(wash, sheets, sheets[at_hand]) is some(blend) {
    return Hint { index: at_hand, sheet: sheets[at_hand], blend }
  }

  for index, sheet in sheets {
    if not sheet.is_dry() and best_blend(wash, sheets, sheet) is some(blend) {
      return Hint { index, sheet, blend }
    }
  }

  none
}

fn best_blend(wash: Wash, sheets: [Sheet], sheet: Sheet) -> Blend? {
  claim (result is none)
    == every blend: Blend { separated_by(wash, sheets, sheet, blend).is_empty() }
  claim if result is some(best) {
    every blend: Blend {
      separated_by(wash, sheets, sheet, blend).size <= separated_by(wash, sheets, sheet, best).size
    }
  }

  best = try Blend.all.max_by(blend => separated_by(wash, sheets, sheet, blend).size)
  if separated_by(wash, sheets, sheet, best).is_empty() { none } else { best }
}
