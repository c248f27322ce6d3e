// The hints that look no further ahead than one run.
import ./blends { Blend }
import ./evidence { confusions }
import ./game { SheetIndex, sheet_count }
import ./hint_dabs { dabs_for_solvent_left, dry_paper_is_no_use, is_full_of_doubt, usual_dabs }
import ./hint_rules { can_make, is_well_used }
import ./hints { Hint, separated_by, sheet_to_dab, sheets_to_turn }
import ./sheets { Sheet }
import ./wash { Wash }

// The run that does best by itself, with no thought for those that will follow.
pub fn greedy_hint(wash: Wash, sheets: [Sheet], at_hand: SheetIndex) -> Hint? {
  require sheets.size == sheet_count

  claim if result is some(hint) { can_make(wash, sheets, hint) }

  // It separates something that's confused, and no other blend would separate more on that sheet.
  claim if result is some(hint) {
    count = separated_by(wash, sheets, hint.sheet, hint.blend).size
    count > 0 and every blend: Blend { separated_by(wash, sheets, hint.sheet, blend).size <= count }
  }

  // It wastes no paper. It spends a dry sheet only if no turn would help, and then leaves off a
  // confused spot only if the sheet has no lane to spare.
  claim if result is some(hint) and hint.sheet.is_dry() {
    every sheet in sheets {
      sheet.is_dry() or every blend: Blend { separated_by(wash, sheets, sheet, blend).is_empty() }
    }
  }

  claim if result is some(hint) and hint.sheet.is_dry() {
    is_well_used(hint.sheet, confusions(wash, sheets))
  }

  // There's a hint whenever one of the sheets, as it stands, could separate something.
  claim if result is none {
    every sheet in sheets {
      every blend: Blend { separated_by(wash, sheets, sheet, blend).is_empty() }
    }
  }

  // There's also one whenever a dry sheet could, with any dabs at all.
  claim if result is none and any sheet in sheets { sheet.is_dry() } {
    every dabbed: Sheet {
      every blend: Blend {
        not dabbed.is_dry() or separated_by(wash, sheets, dabbed, blend).is_empty()
      }
    }
  }

  // Unless solvent is short, that's while any spot is confused and any sheet is dry.
  claim if result is none and wash.cycle != :eco {
    confusions(wash, sheets).is_empty() or every sheet in sheets { not sheet.is_dry() }
  }

  for index in sheets_to_turn(sheets, at_hand) {
    if best_run(wash, sheets, index, sheets[index]) is some(hint) { return hint }
  }

  index = try sheet_to_dab(sheets, at_hand)

  // The stain needn't push a garment off a full sheet, if it can be compared from another.
  (own, confused) = (sheets[index], confusions(wash, sheets))
  if is_full_of_doubt(own, confused) and best_run(wash, sheets, index, own) is some(hint) {
    return hint
  }

  usual = usual_dabs(own.lanes, confused)
  if best_run(wash, sheets, index, usual) is some(hint) { return hint }

  redabbed = dabs_for_solvent_left(wash, sheets, usual) else {
    proof dry_paper_is_no_use(wash, sheets)
    return none
  }

  best_run(wash, sheets, index, redabbed)
}

// The run of this sheet that separates the most, if one separates any.
fn best_run(wash: Wash, sheets: [Sheet], index: SheetIndex, sheet: Sheet) -> Hint? {
  claim (result is none)
    == every blend: Blend { separated_by(wash, sheets, sheet, blend).is_empty() }
  claim if result is some(hint) {
    count = separated_by(wash, sheets, sheet, hint.blend).size
    hint == Hint { index, sheet, blend: hint.blend }
      and every blend: Blend { separated_by(wash, sheets, sheet, blend).size <= count }
  }

  best = try Blend.all.max_by(blend => separated_by(wash, sheets, sheet, blend).size)
  if separated_by(wash, sheets, sheet, best).is_empty() { return none }
  Hint { index, sheet, blend: best }
}
