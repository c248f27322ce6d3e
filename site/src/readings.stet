// The notebook's page: every spot that has been seen, by sample and by sheet.
import ./garments { Garment }
import ./scene { tracing_for }
import ./sheets { Sample, Sheet, Spot, spots_of }
import ./wash { Wash }

// A stray is a spot that the player can see the stain doesn't have.
pub data Reading { spot: Spot, is_stray: Bool }

pub fn all_samples() -> List<Sample> {
  [Sample.stain] + Garment.all.map(garment => Sample.garment(garment))
}

// The stain's spots are also listed for a sheet that they're only traced on.
pub fn readings_of(sample: Sample, sheet: Sheet, sheets: [Sheet], wash: Wash) -> List<Reading> {
  tracing = tracing_for(sheet, sheets, wash)
  if sample == :stain {
    return tracing.map(spot => Reading { spot, is_stray: false })
  }

  if sheet.is_dry() or not sheet.lanes.has(sample) { return [] }
  spots_of(sample.dyes(wash), sheet.runs).map(spot => {
    Reading { spot, is_stray: not tracing.is_empty() and not tracing.has(spot) }
  })
}
