// What the sheets have shown so far, as a careful player would read them.
import ./blends { Blend }
import ./dyes { Dye, look_alike }
import ./game { Game }
import ./garments { Garment }
import ./sheets { Sample, Sheet }
import ./wash { Wash }

// Whether one sheet has had the stain in all of these blends, so that its spots can be traced.
pub fn can_trace_stain(sheets: [Sheet], blends: [Blend]) -> Bool {
  sheets.any(
    sheet => sheet.lanes.has(:stain)
      and not sheet.is_dry()
      and blends.all(blend => sheet.runs.has(blend))
  )
}

// Whether the dye's spot, in these blends, can't be taken for a different dye of the stain.
pub fn stands_apart(dye: Dye, stain: [Dye], blends: [Blend]) -> Bool {
  claim result == every other in stain {
    other == dye
      or other.hue != dye.hue
      or any blend in blends { dye.distance(blend) != other.distance(blend) }
  }

  stain.all(other => other == dye or not look_alike(dye, other, blends))
}

// Whether the dye on one sheet stands apart from the stain on another, in the blends that both have
// had. Their order doesn't matter.
pub fn stands_apart_between(dye: Dye, stain: [Dye], sheet: Sheet, reference: Sheet) -> Bool {
  claim result == every other in stain {
    other == dye or other.hue != dye.hue or any blend in sheet.runs {
      reference.runs.has(blend) and dye.distance(blend) != other.distance(blend)
    }
  }

  stands_apart(dye, stain, sheet.runs.filter(blend => reference.runs.has(blend)))
}

// Whether the player has seen this dye of a sample stand apart. Its hue may be enough. Otherwise it
// takes a sheet with the sample and one with the stain, perhaps the same one.
pub fn is_told_apart(wash: Wash, sheets: [Sheet], sample: Sample, dye: Dye) -> Bool {
  spec has_own_hue = every other in wash.stain { other == dye or other.hue != dye.hue }
  spec is_seen_apart = any sheet in sheets {
    sheet.lanes.has(sample) and any reference in sheets {
      reference.lanes.has(:stain) and stands_apart_between(dye, wash.stain, sheet, reference)
    }
  }

  claim result == (has_own_hue or is_seen_apart)

  stands_apart(dye, wash.stain, []) or sheets.any(sheet => {
    sheet.lanes.has(sample) and sheets.any(reference => {
      reference.lanes.has(:stain) and stands_apart_between(dye, wash.stain, sheet, reference)
    })
  })
}

// Whether the garment has shown a spot that the stain doesn't have.
pub fn is_cleared(wash: Wash, sheets: [Sheet], garment: Garment) -> Bool {
  claim result == any dye in wash.load.dyes_in(garment) {
    not wash.stain.has(dye) and is_told_apart(wash, sheets, :garment(garment), dye)
  }

  // No evidence ever clears a garment that ran.
  claim if wash.guilty.has(garment) { not result }

  wash.load.dyes_in(garment).any(dye => {
    not wash.stain.has(dye) and is_told_apart(wash, sheets, :garment(garment), dye)
  })
}

// A dye in a sample, whose spot could still be taken for a different dye of the stain.
pub data Confusion { sample: Sample, dye: Dye }

pub spec fn is_confused(wash: Wash, sheets: [Sheet], spot: Confusion) -> Bool {
  is_in_question = match spot.sample {
    :stain => wash.stain.has(spot.dye)
    :garment(garment) =>
      wash.load.dyes_in(garment).has(spot.dye) and not is_cleared(wash, sheets, garment)
  }

  is_in_question and not is_told_apart(wash, sheets, spot.sample, spot.dye)
}

pub spec fn is_settled(wash: Wash, sheets: [Sheet]) -> Bool {
  every spot: Confusion { not is_confused(wash, sheets, spot) }
}

pub spec fn separates_any(wash: Wash, sheets: [Sheet], spots: [Confusion]) -> Bool {
  any spot in spots { is_told_apart(wash, sheets, spot.sample, spot.dye) }
}

// The confused spots of the stain, and of every garment that hasn't been cleared.
pub fn confusions(wash: Wash, sheets: [Sheet]) -> List<Confusion> {
  claim every spot: Confusion { result.has(spot) == is_confused(wash, sheets, spot) }

  var confused = confusions_in(wash, sheets, :stain)
  for at, garment in Garment.all {
    invariant every spot: Confusion {
      confused.has(spot)
        == (is_confused(wash, sheets, spot)
          and (spot.sample is not :garment(other) or Int(other) < at))
    }

    if not is_cleared(wash, sheets, garment) {
      confused.append(confusions_in(wash, sheets, :garment(garment)))
    }
  }

  confused
}

fn confusions_in(wash: Wash, sheets: [Sheet], sample: Sample) -> List<Confusion> {
  claim every spot: Confusion {
    result.has(spot)
      == (spot.sample == sample
        and sample.dyes(wash).has(spot.dye)
        and not is_told_apart(wash, sheets, sample, spot.dye))
  }

  dyes = sample.dyes(wash).filter(dye => not is_told_apart(wash, sheets, sample, dye))
  dyes.map(dye => Confusion { sample, dye })
}

// A player who's told that nothing is confused has cleared every garment that has a stray dye.
pub proof fn no_stray_is_missed(wash: Wash, sheets: [Sheet], garment: Garment, dye: Dye) {
  require wash.load.dyes_in(garment).has(dye) and not wash.stain.has(dye)

  claim is_cleared(wash, sheets, garment)
    or confusions(wash, sheets).has(Confusion { sample: :garment(garment), dye })
}

// Such a player can also judge by its colors a garment that they haven't run. Either the stain
// lacks one of those, or each of its dyes is the stain's only dye of that color.
pub proof fn colors_settle_the_rest(wash: Wash, sheets: [Sheet], garment: Garment, dye: Dye) {
  require confusions(wash, sheets).is_empty() and wash.load.dyes_in(garment).has(dye)
  require every sheet in sheets { not sheet.has_run(:garment(garment)) }

  spec has_odd_hue = any own in wash.load.dyes_in(garment) {
    every other in wash.stain { other.hue != own.hue }
  }

  claim has_odd_hue or every other: Dye {
    (wash.stain.has(other) and other.hue == dye.hue) == (other == dye)
  }

  prove not confusions(wash, sheets).has(Confusion { sample: :garment(garment), dye })
}

// No later move undoes what the sheets have shown.
pub proof fn evidence_lasts(wash: Wash, earlier: [Sheet], later: [Sheet], spot: Confusion) {
  require every sheet in earlier {
    any next in later { next.follows(sheet) }
  }

  require is_told_apart(wash, earlier, spot.sample, spot.dye)

  claim is_told_apart(wash, later, spot.sample, spot.dye)

  prove every sheet in earlier {
    every reference in earlier {
      if sheet.lanes.has(spot.sample)
          and reference.lanes.has(:stain)
          and stands_apart_between(spot.dye, wash.stain, sheet, reference) {
        is_told_apart(wash, later, spot.sample, spot.dye)
      }
    }
  } by {
    if later.first_where(next => next.follows(sheet)) is some(next)
        and later.first_where(other => other.follows(reference)) is some(other) {
      // The two sheets that follow them still share every blend that they shared.
      prove every blend in sheet.runs { next.runs.has(blend) }
      prove every blend in reference.runs { other.runs.has(blend) }
      prove stands_apart_between(spot.dye, wash.stain, next, other)
    }
  }
}

// So a garment that has been cleared stays cleared.
pub proof fn clearing_lasts(wash: Wash, earlier: Game, later: Game, garment: Garment) {
  require later.follows(earlier) and is_cleared(wash, earlier.sheets, garment)

  claim is_cleared(wash, later.sheets, garment)

  prove every dye in wash.load.dyes_in(garment) {
    if is_told_apart(wash, earlier.sheets, :garment(garment), dye) {
      is_told_apart(wash, later.sheets, :garment(garment), dye)
    }
  } by {
    evidence_lasts(wash, earlier.sheets, later.sheets, Confusion { sample: :garment(garment), dye })
  }
}

// Every dye has a blend of its own, so dry paper can always separate a confused spot.
pub spec fn own_blend(dye: Dye) -> Blend {
  claim every other: Dye {
    other == dye or other.hue != dye.hue or other.distance(result) != dye.distance(result)
  }

  match dye.hue {
    :pink => :vvvs
    :blue => :wwws
    :yellow | :green => :wwww
  }
}
