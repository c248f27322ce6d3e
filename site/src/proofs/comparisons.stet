part of comparisons

// Making any of a spot's comparisons tells it apart.
pub proof fn comparing_separates(wash: Wash, sheets: [Sheet], spot: Confusion, made: Comparison) {
  require has_made(sheets, spot.sample, made) and is_parting(spot.dye, wash.stain, made.blends)
  claim is_told_apart(wash, sheets, spot.sample, spot.dye)

  prove stands_apart_between(spot.dye, wash.stain, sheets[made.own], sheets[made.reference])
}

// Nothing else does, except its hue.
pub proof fn separating_compares(wash: Wash, sheets: [Sheet], spot: Confusion) {
  require sheets.size == sheet_count and is_told_apart(wash, sheets, spot.sample, spot.dye)
  require not stands_apart(spot.dye, wash.stain, [])
  claim has_compared(wash, sheets, spot)

  prove every own in 0..sheet_count {
    every reference in 0..sheet_count {
      if sheets[own].lanes.has(spot.sample)
          and sheets[reference].lanes.has(:stain)
          and stands_apart_between(spot.dye, wash.stain, sheets[own], sheets[reference]) {
        has_compared(wash, sheets, spot)
      }
    }
  } by {
    blends = shared_pair(spot.dye, wash.stain, sheets[own], sheets[reference])
    prove has_made(sheets, spot.sample, Comparison { own, reference, blends })
  }
}

pub spec fn has_compared(wash: Wash, sheets: [Sheet], spot: Confusion) -> Bool {
  any made: Comparison {
    has_made(sheets, spot.sample, made) and is_parting(spot.dye, wash.stain, made.blends)
  }
}

spec fn shared_pair(dye: Dye, stain: [Dye], sheet: Sheet, reference: Sheet) -> (Blend, Blend) {
  require stands_apart_between(dye, stain, sheet, reference) and not stands_apart(dye, stain, [])
  claim is_parting(dye, stain, result)
  claim sheet.runs.has(result.0) and sheet.runs.has(result.1)
  claim reference.runs.has(result.0) and reference.runs.has(result.1)

  (first, last) = (sheet.runs[0], sheet.runs[sheet.runs.size - 1])
  if reference.runs.has(first) and stands_apart(dye, stain, [first]) { return (first, first) }
  if reference.runs.has(last) and stands_apart(dye, stain, [last]) { return (last, last) }
  if Int(first) < Int(last) { (first, last) } else { (last, first) }
}
