// The bottles of solvent that an Eco wash is run from. The other cycles have none, and never run
// short, so there they're `none`.
import ./blends { Blend, Solvent }
import ./sheets { Sheet }
import ./wash_name { WashName }

// The measures of each solvent.
pub data Bottles { water: Int, vinegar: Int, spirit: Int }

pub fn Bottles.measures_of(self, solvent: Solvent) -> Int {
  match solvent {
    :water => @water
    :vinegar => @vinegar
    :spirit => @spirit
  }
}

pub fn full_bottles(name: WashName) -> Bottles? {
  claim (result is not none) == (name.cycle == :eco)

  if name.cycle != :eco { return none }
  match name.number % 6 {
    1 => Bottles { water: 7, vinegar: 5, spirit: 3 }
    2 => Bottles { water: 7, vinegar: 3, spirit: 5 }
    3 => Bottles { water: 5, vinegar: 7, spirit: 3 }
    4 => Bottles { water: 5, vinegar: 3, spirit: 7 }
    5 => Bottles { water: 3, vinegar: 7, spirit: 5 }
    else => Bottles { water: 3, vinegar: 5, spirit: 7 }
  }
}

// The measures of a solvent that have gone into these sheets' runs and turns.
pub fn poured_on(sheets: [Sheet], solvent: Solvent) -> Int {
  sheets.sum(sheet => sheet.runs.sum(blend => blend.measures_of(solvent)))
}

// What's left is worked out from the sheets and never kept, so nothing can give any of it back.
pub fn bottles_left(full: Bottles?, sheets: [Sheet]) -> Bottles? {
  claim (result is none) == (full is none)
  claim if full is some(start) and result is some(left) {
    every solvent: Solvent {
      left.measures_of(solvent) + poured_on(sheets, solvent) == start.measures_of(solvent)
    }
  }

  bottles = try full
  Bottles {
    water: bottles.water - poured_on(sheets, :water),
    vinegar: bottles.vinegar - poured_on(sheets, :vinegar),
    spirit: bottles.spirit - poured_on(sheets, :spirit),
  }
}

// Whether no solvent has been used for more than the full bottles had.
pub fn is_within(full: Bottles?, sheets: [Sheet]) -> Bool {
  bottles = full else return true
  Solvent.all.all(solvent => poured_on(sheets, solvent) <= bottles.measures_of(solvent))
}

pub fn can_pour(left: Bottles?, blend: Blend) -> Bool {
  bottles = left else return true
  blend.water <= bottles.water
    and blend.vinegar <= bottles.vinegar
    and blend.spirit <= bottles.spirit
}

// Whether there's enough for these blends, one after another.
pub fn can_pour_all(left: Bottles?, blends: [Blend]) -> Bool {
  bottles = left else return true
  Solvent.all.all(
    solvent => blends.sum(blend => blend.measures_of(solvent)) <= bottles.measures_of(solvent)
  )
}

// The solvents that there's too little of for this blend.
pub fn short_solvents(left: Bottles?, blend: Blend) -> List<Solvent> {
  claim result.is_empty() == can_pour(left, blend)

  bottles = left else return []
  Solvent.all.filter(solvent => blend.measures_of(solvent) > bottles.measures_of(solvent))
}

pub fn can_pour_any(left: Bottles?) -> Bool { Blend.all.any(blend => can_pour(left, blend)) }
