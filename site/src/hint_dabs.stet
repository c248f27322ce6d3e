// Which samples a hint dabs on a dry sheet. That's usually `usual_dabs`. The exceptions are a sheet
// that the player has filled well, solvent that's short, and a plan that needs certain samples.
import ./blends { Blend }
import ./evidence {
  Confusion, confusions, is_told_apart, own_blend, stands_apart, stands_apart_between,
}
import ./game { sheet_count }
import ./garments { Garment }
import ./hint_rules { is_well_used }
import ./hints { has_solvent, separated_by }
import ./sheets { Sample, Sheet, lanes_on_a_sheet }
import ./wash { Wash }

part proofs/hint_dabs

// Whether the sample is a garment that has a confused spot.
fn is_in_doubt(sample: Sample, confused: [Confusion]) -> Bool {
  sample != :stain and confused.any(spot => spot.sample == sample)
}

// Whether every lane has a garment that's in doubt, so that the stain would push one off.
pub fn is_full_of_doubt(sheet: Sheet, confused: [Confusion]) -> Bool {
  sheet.lanes.size == lanes_on_a_sheet and sheet.lanes.all(sample => is_in_doubt(sample, confused))
}

// Dabs the stain, and then the garments that are in doubt: first the player's own, and then those
// that have the most confused spots. The player's other dabs stay if there's room.
pub fn usual_dabs(own: [Sample], confused: [Confusion]) -> Sheet {
  claim result.is_dry() and result.lanes.has(:stain) and is_well_used(result, confused)
  claim confused.is_empty() or any spot in confused { result.lanes.has(spot.sample) }
  claim every i, sample in own.filter(sample => is_in_doubt(sample, confused)) {
    i >= lanes_on_a_sheet - 1 or result.lanes.has(sample)
  }

  samples = Garment.all.map(garment => Sample.garment(garment))
  kept = own.filter(sample => is_in_doubt(sample, confused))
  var added = samples.filter(sample => is_in_doubt(sample, confused) and not own.has(sample))
  added.sort_by(sample => -confused.count(spot => spot.sample == sample))
  needed = [Sample.stain] + kept + added
  prove every spot in confused { needed.has(spot.sample) }
  if needed.size >= lanes_on_a_sheet { return Sheet { lanes: needed[..lanes_on_a_sheet] } }
  var others = own.filter(sample => not needed.has(sample))
  others.truncate(lanes_on_a_sheet - needed.size)
  Sheet { lanes: needed + others }
}

// The blends that are left may separate nothing on the usual sheet, and still help a garment that
// it had no room for. This makes room for those, if there are any.
pub fn dabs_for_solvent_left(wash: Wash, sheets: [Sheet], usual: Sheet) -> Sheet? {
  require sheets.size == sheet_count
  proved require usual.is_dry() and usual.lanes.has(:stain)
  proved require is_well_used(usual, confusions(wash, sheets))
  proved require every blend: Blend { separated_by(wash, sheets, usual, blend).is_empty() }

  claim if result is some(sheet) {
    sheet.is_dry()
      and is_well_used(sheet, confusions(wash, sheets))
      and any blend: Blend { not separated_by(wash, sheets, sheet, blend).is_empty() }
  }

  claim if result is none {
    every spot in confusions(wash, sheets) { not can_separate(wash, sheets, spot) }
  }

  separable = confusions(wash, sheets).filter(spot => can_separate(wash, sheets, spot))
  if separable.is_empty() { return none }
  prove every spot in separable { not usual.lanes.has(spot.sample) } by {
    dry_paper_separates(wash, sheets, usual, spot)
  }

  redabbed = with_room_for(usual, separable)
  prove any blend: Blend { not separated_by(wash, sheets, redabbed, blend).is_empty() } by {
    if separable.first_where(spot => redabbed.lanes.has(spot.sample)) is some(spot) {
      dry_paper_separates(wash, sheets, redabbed, spot)
    }
  }

  redabbed
}

// Whether some blend that can still be poured would, by itself, tell this spot apart.
pub fn can_separate(wash: Wash, sheets: [Sheet], spot: Confusion) -> Bool {
  claim result == any blend: Blend {
    has_solvent(wash, sheets, blend) and stands_apart(spot.dye, wash.stain, [blend])
  }

  claim result or wash.cycle == :eco

  prove stands_apart(spot.dye, wash.stain, [own_blend(spot.dye)])
  Blend.all.any(
    blend => has_solvent(wash, sheets, blend) and stands_apart(spot.dye, wash.stain, [blend])
  )
}

// Dabs the garments that have these spots next to the stain, which pushes the last dabs off.
fn with_room_for(full: Sheet, spots: [Confusion]) -> Sheet {
  proved require full.lanes.size == lanes_on_a_sheet and not spots.is_empty()
  claim result.is_dry() and result.lanes.size == lanes_on_a_sheet and result.lanes.has(:stain)
  claim any spot in spots { result.lanes.has(spot.sample) }
  claim every sample in result.lanes {
    sample == :stain or is_in_doubt(sample, spots) or full.lanes.has(sample)
  }

  samples = Garment.all.map(garment => Sample.garment(garment))
  needed = [Sample.stain] + samples.filter(sample => is_in_doubt(sample, spots))
  Sheet { lanes: (needed + full.lanes[1..])[..lanes_on_a_sheet] }
}

// A dry sheet with the planned dabs, whose other lanes are filled as they usually are.
pub fn dabs_for_plan(planned: [Sample], own: [Sample], confused: [Confusion]) -> Sheet {
  proved require planned.size <= lanes_on_a_sheet
  proved require every sample in planned { sample == :stain or is_in_doubt(sample, confused) }
  claim result.is_dry() and is_well_used(result, confused)
  claim every sample in planned { result.lanes.has(sample) }

  garments = planned.filter(sample => is_in_doubt(sample, confused))
  if garments.size == lanes_on_a_sheet { return Sheet { lanes: garments } }
  dabs = garments + own.filter(sample => not garments.has(sample))
  usual_dabs(dabs, confused)
}
