// Looks ahead, to what the paper and solvent that are left could still show.
import ./bottles { is_within }
import ./game { sheet_count }
import ./sheets { Sheet }
import ./wash { Wash }

// Whether the paper and solvent could end up like this. It doesn't matter what's on a dry sheet,
// since dabs can be taken off.
pub spec fn can_reach(wash: Wash, sheets: [Sheet], ending: [Sheet]) -> Bool {
  sheets.size == sheet_count
    and ending.size == sheet_count
    and is_within(wash.bottles, ending)
    and every i, sheet in sheets { ending[i].follows(sheet) }
}
