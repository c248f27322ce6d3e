// What the sheets have shown so far, as a careful player would read them.
import ./blends { Blend }
import ./dyes { Dye, look_alike }
import ./garments { Garment }
import ./sheets { Sample, Sheet }
import ./wash { Wash }

// Whether one sheet has had the stain in all of these blends, so that its spots can be traced.
pub fn can_trace_stain(sheets: [Sheet], blends: [Blend]) -> Bool {
  sheets.any(
    sheet => sheet.lanes.has(:stain)
      and not sheet.is_dry()
      and blends.all(blend => sheet.runs.has(blend))
  )
}

// Whether the dye's spot, in these blends, can't be taken for a different dye of the stain.
fn stands_apart(dye: Dye, stain: [Dye], blends: [Blend]) -> Bool {
  stain.all(other => other == dye or not look_alike(dye, other, blends))
}

// Whether the player has seen this dye of a sample stand apart. Its hue may be enough. Otherwise it
// takes a sheet with the sample and one with the stain, perhaps the same one, in the blends that
// both have had.
pub fn is_told_apart(wash: Wash, sheets: [Sheet], sample: Sample, dye: Dye) -> Bool {
  stands_apart(dye, wash.stain, []) or sheets.any(sheet => {
    sheet.lanes.has(sample) and sheets.any(reference => {
      shared = sheet.runs.filter(blend => reference.runs.has(blend))
      reference.lanes.has(:stain) and stands_apart(dye, wash.stain, shared)
    })
  })
}

// Whether the garment has shown a spot that the stain doesn't have.
pub fn is_cleared(wash: Wash, sheets: [Sheet], garment: Garment) -> Bool {
  // No evidence ever clears a garment that ran.
  claim if wash.guilty.has(garment) { not result }

  wash.load.dyes_in(garment).any(dye => {
    not wash.stain.has(dye) and is_told_apart(wash, sheets, :garment(garment), dye)
  })
}

// A dye in a sample, whose spot could still be taken for a different dye of the stain.
pub data Confusion { sample: Sample, dye: Dye }

// The confused spots of the stain, and of every garment that hasn't been cleared.
pub fn confusions(wash: Wash, sheets: [Sheet]) -> List<Confusion> {
  suspects = Garment.all.filter(garment => not is_cleared(wash, sheets, garment))
  samples = [Sample.stain] + suspects.map(garment => Sample.garment(garment))
  spots = samples.flat_map(sample => sample.dyes(wash).map(dye => Confusion { sample, dye }))
  spots.filter(spot => not is_told_apart(wash, sheets, spot.sample, spot.dye))
}

// Every dye has a blend of its own, so dry paper can always separate a confused spot.
claim every dye: Dye {
  any blend: Blend { stands_apart(dye, Dye.all, [blend]) }
}
