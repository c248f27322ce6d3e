// The notebook's page: every spot that has been seen, by sample and by sheet.
import ./blends { Blend }
import ./dyes { Dye, look_alike }
import ./evidence { is_cleared, stands_apart_between }
import ./garments { Garment }
import ./scene { tracing_for }
import ./sheets { Sample, Sheet, Spot, lookalikes_share_a_spot, spot_of, spots_of }
import ./wash { Wash }

part proofs/readings

// A stray is a spot that the player can see the stain doesn't have. The notebook marks it ✕.
pub data Reading { spot: Spot, is_stray: Bool }

pub fn all_samples() -> List<Sample> {
  [Sample.stain] + Garment.all.map(garment => Sample.garment(garment))
}

// The stain's spots are also listed for a sheet that they're only traced on.
pub fn readings_of(sample: Sample, sheet: Sheet, sheets: [Sheet], wash: Wash) -> List<Reading> {
  // A garment's spots are listed just for the sheets that it was run on.
  spec listed = if sample == :stain {
    tracing_for(sheet, sheets, wash)
  } else if sheet.has_run(sample) {
    spots_of(sample.dyes(wash), sheet.runs)
  } else {
    List<Spot>()
  }

  claim result.size == listed.size
  claim every i, reading in result {
    reading.spot == listed[i]
      and reading.is_stray
        == (sample != :stain and is_stray(reading.spot, sheet.runs, sheets, wash))
  }

  if sample == :stain {
    return tracing_for(sheet, sheets, wash).map(spot => Reading { spot, is_stray: false })
  }

  if not sheet.has_run(sample) { return [] }
  spots_of(sample.dyes(wash), sheet.runs).map(spot => {
    Reading { spot, is_stray: is_stray(spot, sheet.runs, sheets, wash) }
  })
}

// Whether some sheet has had the stain run, and shows no spot of it that this one could be.
fn is_stray(spot: Spot, runs: [Blend], sheets: [Sheet], wash: Wash) -> Bool {
  sheets.any(reference => {
    reference.has_run(:stain)
      and not is_among(spot, runs, spots_of(wash.stain, reference.runs), reference.runs)
  })
}

// Whether one of the others has this spot's hue, and went as far in each blend that both have had.
fn is_among(spot: Spot, runs: [Blend], others: [Spot], other_runs: [Blend]) -> Bool {
  others.any(other => is_match(spot, runs, other, other_runs))
}

fn is_match(spot: Spot, runs: [Blend], other: Spot, other_runs: [Blend]) -> Bool {
  claim result
    == (spot.hue == other.hue and every i, blend in runs {
      every j, other_blend in other_runs {
        blend != other_blend or spot.distances.get(i) == other.distances.get(j)
      }
    })

  if spot.hue != other.hue { return false }
  for i, blend in runs {
    for j, other_blend in other_runs {
      if blend == other_blend and spot.distances.get(i) != other.distances.get(j) { return false }
    }
  }

  true
}

// Whether the notebook shows a ✕ anywhere in the garment's row.
spec fn has_cross(wash: Wash, sheets: [Sheet], garment: Garment) -> Bool {
  any sheet in sheets {
    any reading in readings_of(:garment(garment), sheet, sheets, wash) { reading.is_stray }
  }
}

pub proof fn crosses_are_what_clears(wash: Wash, sheets: [Sheet], garment: Garment) {
  // The hints count a garment as cleared just when it has a ✕, or a hue that the stain lacks.
  spec has_odd_hue = any dye in wash.load.dyes_in(garment) {
    every other in wash.stain { other.hue != dye.hue }
  }

  claim is_cleared(wash, sheets, garment) == (has_cross(wash, sheets, garment) or has_odd_hue)

  // A garment that ran never gets a ✕.
  claim if wash.guilty.has(garment) { not has_cross(wash, sheets, garment) }

  prove every sheet in sheets {
    (any reading in readings_of(:garment(garment), sheet, sheets, wash) { reading.is_stray })
      == (sheet.has_run(:garment(garment)) and any dye in wash.load.dyes_in(garment) {
        not wash.stain.has(dye) and any reference in sheets {
          reference.has_run(:stain) and stands_apart_between(dye, wash.stain, sheet, reference)
        }
      })
  } by {
    crosses_on(wash, sheets, sheet, garment)
    prove every dye in wash.load.dyes_in(garment) {
      is_stray(spot_of(dye, sheet.runs), sheet.runs, sheets, wash)
        == (not wash.stain.has(dye) and any reference in sheets {
          reference.has_run(:stain) and stands_apart_between(dye, wash.stain, sheet, reference)
        })
    } by {
      strays_stand_apart(wash, sheets, sheet, dye)
    }
  }
}

// Wherever a sheet has rings, the spots that lack one are just those that the notebook marks.
pub proof fn rings_agree_with_crosses(wash: Wash, sheets: [Sheet], sheet: Sheet, dye: Dye) {
  spec rings = tracing_for(sheet, sheets, wash)
  spec spot = spot_of(dye, sheet.runs)
  claim if not rings.is_empty() {
    is_stray(spot, sheet.runs, sheets, wash) == not rings.has(spot)
  }

  strays_stand_apart(wash, sheets, sheet, dye)
  prove every other in wash.stain {
    look_alike(dye, other, sheet.runs) == (spot == spot_of(other, sheet.runs))
  }
}

// Nothing is given away. If two washes have made the same spots of the stain on every sheet that it
// has been run on, they get the same ✕ marks and the same rings.
pub proof fn only_runs_are_shown(
  one: Wash,
  other: Wash,
  sheets: [Sheet],
  sheet: Sheet,
  spot: Spot,
) {
  require every reference in sheets {
    if reference.has_run(:stain) {
      spots_of(one.stain, reference.runs) == spots_of(other.stain, reference.runs)
    }
  }

  claim is_stray(spot, sheet.runs, sheets, one) == is_stray(spot, sheet.runs, sheets, other)
  claim tracing_for(sheet, sheets, one).has(spot) == tracing_for(sheet, sheets, other).has(spot)

  prove every reference in sheets {
    if reference.has_run(:stain) and every blend in sheet.runs { reference.runs.has(blend) } {
      spots_of(one.stain, sheet.runs).has(spot) == spots_of(other.stain, sheet.runs).has(spot)
    }
  } by {
    fewer_runs_show_less(one.stain, other.stain, reference.runs, sheet.runs, spot)
    fewer_runs_show_less(other.stain, one.stain, reference.runs, sheet.runs, spot)
  }
}
