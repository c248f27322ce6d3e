// A hint is a run that the player can still make, in the blend that separates the most of the spots
// that are still confused.
import ./blends { Blend }
import ./evidence { Confusion, confusions, is_told_apart }
import ./game { SheetIndex, sheet_count }
import ./garments { Garment }
import ./sheets { Sample, Sheet, lanes_on_a_sheet }
import ./wash { Wash }

// `sheet` is what the player's sheet should be before the run. A dry one may have new dabs.
pub data Hint { index: SheetIndex, sheet: Sheet, blend: Blend }

// The confused spots that would be told apart, if this sheet were run in this blend.
pub fn separated_by(wash: Wash, sheets: [Sheet], sheet: Sheet, blend: Blend) -> List<Confusion> {
  if not sheet.can_run(blend) { return [] }
  afterward = sheets + [Sheet { ..sheet, runs: sheet.runs + [blend] }]
  confusions(wash, sheets).filter(spot => is_told_apart(wash, afterward, spot.sample, spot.dye))
}

fn best_blend(wash: Wash, sheets: [Sheet], sheet: Sheet) -> Blend? {
  claim (result is none)
    == every blend: Blend { separated_by(wash, sheets, sheet, blend).is_empty() }
  claim if result is some(best) {
    every blend: Blend {
      separated_by(wash, sheets, sheet, blend).size <= separated_by(wash, sheets, sheet, best).size
    }
  }

  best = try Blend.all.max_by(blend => separated_by(wash, sheets, sheet, blend).size)
  if separated_by(wash, sheets, sheet, best).is_empty() { none } else { best }
}

pub fn find_hint(wash: Wash, sheets: [Sheet], at_hand: SheetIndex) -> Hint? {
  require sheets.size == sheet_count

  // A hint is a run that's allowed, and it never changes a sheet that has been run.
  claim if result is some(hint) { hint.sheet.can_run(hint.blend) }
  claim if result is some(hint) {
    hint.sheet == sheets[hint.index] or hint.sheet.is_dry() and sheets[hint.index].is_dry()
  }

  // It separates something that's confused, and no other blend would separate more on that sheet.
  claim if result is some(hint) {
    count = separated_by(wash, sheets, hint.sheet, hint.blend).size
    count > 0 and every blend: Blend { separated_by(wash, sheets, hint.sheet, blend).size <= count }
  }

  // There's a hint whenever one of the sheets, as it stands, could separate something.
  claim if result is none {
    every sheet in sheets {
      every blend: Blend { separated_by(wash, sheets, sheet, blend).is_empty() }
    }
  }

  // Paper that's in use comes first, starting with the sheet at hand.
  if best_blend(wash, sheets, sheets[at_hand]) is some(blend) {
    return Hint { index: at_hand, sheet: sheets[at_hand], blend }
  }

  for index, sheet in sheets {
    if best_blend(wash, sheets, sheet) is some(blend) { return Hint { index, sheet, blend } }
  }

  index = if sheets[at_hand].is_dry() {
    at_hand
  } else {
    try sheets.find_where(sheet => sheet.is_dry())
  }

  sheet = fresh_sheet(confusions(wash, sheets))
  Hint { index, sheet, blend: try best_blend(wash, sheets, sheet) }
}

// Dabs the stain, and the garments that have the most confused spots.
fn fresh_sheet(confused: [Confusion]) -> Sheet {
  samples = Garment.all.map(garment => Sample.garment(garment))
  var lanes = samples.filter(sample => confused.any(spot => spot.sample == sample))
  lanes.sort_by(sample => -confused.count(spot => spot.sample == sample))
  lanes.insert(0, :stain)
  lanes.truncate(lanes_on_a_sheet)
  Sheet { lanes }
}
