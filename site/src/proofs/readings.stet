part of readings

// The notebook compares spots, and the hints compare dyes. For one pair of sheets, they agree.
proof fn missing_spots_stand_apart(dye: Dye, stain: [Dye], sheet: Sheet, reference: Sheet) {
  claim is_among(
    spot_of(dye, sheet.runs),
    sheet.runs,
    spots_of(stain, reference.runs),
    reference.runs,
  ) == (stain.has(dye) or not stands_apart_between(dye, stain, sheet, reference))

  prove every other in stain {
    is_match(spot_of(dye, sheet.runs), sheet.runs, spot_of(other, reference.runs), reference.runs)
      == (dye.hue == other.hue and every blend in sheet.runs {
        not reference.runs.has(blend) or dye.distance(blend) == other.distance(blend)
      })
  }
}

// So they do for all the sheets that the stain was run on.
proof fn strays_stand_apart(wash: Wash, sheets: [Sheet], sheet: Sheet, dye: Dye) {
  claim is_stray(spot_of(dye, sheet.runs), sheet.runs, sheets, wash)
    == (not wash.stain.has(dye) and any reference in sheets {
      reference.has_run(:stain) and stands_apart_between(dye, wash.stain, sheet, reference)
    })

  prove every reference in sheets {
    is_among(
      spot_of(dye, sheet.runs),
      sheet.runs,
      spots_of(wash.stain, reference.runs),
      reference.runs,
    ) == (wash.stain.has(dye) or not stands_apart_between(dye, wash.stain, sheet, reference))
  } by {
    missing_spots_stand_apart(dye, wash.stain, sheet, reference)
  }
}

// A lane has a ✕ just when one of its dyes makes a stray.
proof fn crosses_on(wash: Wash, sheets: [Sheet], sheet: Sheet, garment: Garment) {
  spec readings = readings_of(:garment(garment), sheet, sheets, wash)
  claim (any reading in readings { reading.is_stray })
    == (sheet.has_run(:garment(garment)) and any dye in wash.load.dyes_in(garment) {
      is_stray(spot_of(dye, sheet.runs), sheet.runs, sheets, wash)
    })
}

// Dyes that make the same spots in some blends also do in any few of them.
proof fn fewer_runs_show_less(
  dyes: [Dye],
  others: [Dye],
  runs: [Blend],
  fewer: [Blend],
  spot: Spot,
) {
  require spots_of(dyes, runs) == spots_of(others, runs)
  require every blend in fewer { runs.has(blend) }

  claim if spots_of(dyes, fewer).has(spot) { spots_of(others, fewer).has(spot) }

  prove every dye in dyes { spots_of(others, fewer).has(spot_of(dye, fewer)) } by {
    if others.first_where(twin => spot_of(twin, runs) == spot_of(dye, runs)) is some(twin) {
      lookalikes_share_a_spot(dye, twin, fewer)
    }
  }
}
