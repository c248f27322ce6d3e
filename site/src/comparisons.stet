// What it takes to tell a spot apart: a sheet with its sample and one with the stain, perhaps the
// same one, that have both had some blends which part it.
import ./blends { Blend }
import ./dyes { Dye }
import ./evidence { Confusion, is_told_apart, stands_apart, stands_apart_between }
import ./game { SheetIndex, sheet_count }
import ./sheets { Sample, Sheet }
import ./wash { Wash }

part proofs/comparisons

// A blend that does the job alone is paired with itself.
pub data Comparison { own: SheetIndex, reference: SheetIndex, blends: (Blend, Blend) }

pub spec fn has_had(sheet: Sheet, sample: Sample, blends: (Blend, Blend)) -> Bool {
  sheet.lanes.has(sample) and sheet.runs.has(blends.0) and sheet.runs.has(blends.1)
}

pub spec fn has_made(sheets: [Sheet], sample: Sample, comparison: Comparison) -> Bool {
  sheets.size == sheet_count
    and has_had(sheets[comparison.own], sample, comparison.blends)
    and has_had(sheets[comparison.reference], :stain, comparison.blends)
}

// Whether the blends part the dye from the stain's others, with none to spare. Two different ones
// count just once, in the order of their table.
pub spec fn is_parting(dye: Dye, stain: [Dye], blends: (Blend, Blend)) -> Bool {
  (first, second) = blends
  if first == second { return stands_apart(dye, stain, [first]) }
  Int(first) < Int(second)
    and stands_apart(dye, stain, [first, second])
    and not stands_apart(dye, stain, [first])
    and not stands_apart(dye, stain, [second])
}

pub fn comparisons_for(dye: Dye, stain: [Dye]) -> List<Comparison> {
  claim every other: Comparison { result.has(other) == is_parting(dye, stain, other.blends) }

  pairs = parting_pairs(dye, stain)
  var found = List<Comparison>()
  for own in 0..sheet_count {
    invariant every other: Comparison {
      found.has(other) == (other.own < own and pairs.has(other.blends))
    }

    for reference in 0..sheet_count {
      invariant every other: Comparison {
        is_past = other.own < own or other.own == own and other.reference < reference
        found.has(other) == (is_past and pairs.has(other.blends))
      }

      found.append(pairs.map(blends => Comparison { own, reference, blends }))
    }
  }

  found
}

fn parting_pairs(dye: Dye, stain: [Dye]) -> List<(Blend, Blend)> {
  claim every pair: (Blend, Blend) { result.has(pair) == is_parting(dye, stain, pair) }

  var pairs = List<(Blend, Blend)>(), too_weak = List<Blend>()
  for at, blend in Blend.all {
    invariant every other: Blend {
      too_weak.has(other) == (Int(other) < at and not stands_apart(dye, stain, [other]))
    }

    invariant every pair: (Blend, Blend) {
      pairs.has(pair) == (Int(pair.1) < at and is_parting(dye, stain, pair))
    }

    if stands_apart(dye, stain, [blend]) {
      pairs.push((blend, blend))
      continue
    }

    spec before = pairs
    for seen, other in too_weak {
      invariant every pair: (Blend, Blend) {
        is_new = pair.1 == blend and too_weak[..seen].has(pair.0)
        pairs.has(pair) == (before.has(pair) or is_new and is_parting(dye, stain, pair))
      }

      if stands_apart(dye, stain, [other, blend]) { pairs.push((other, blend)) }
    }

    too_weak.push(blend)
  }

  pairs
}
