// A hint is a run that the player can still make, to separate spots that are still confused.
// hint_choice.stet says which one is given.
import ./blends { Blend }
import ./bottles { bottles_left, can_pour }
import ./evidence { Confusion, confusions, is_told_apart }
import ./game { SheetIndex, sheet_count }
import ./sheets { Sheet }
import ./wash { Wash }

// `sheet` is what the player's sheet should be before the run. A dry one may have new dabs.
pub data Hint { index: SheetIndex, sheet: Sheet, blend: Blend }

// The sheets as they would be after the hint's run.
pub fn Hint.made_on(self, sheets: [Sheet]) -> List<Sheet> {
  require sheets.size == sheet_count and not @sheet.is_turned()

  var made = sheets.list()
  made[@index] = @sheet.after(@blend)
  made
}

// What a press of Hint is told: a run to make, or why there's none.
pub type Answer = run(Hint) | nothing_confused | no_useful_run

// Whether these sheets have left enough in the wash's bottles for this blend.
pub fn has_solvent(wash: Wash, sheets: [Sheet], blend: Blend) -> Bool {
  can_pour(bottles_left(wash.bottles, sheets), blend)
}

// The confused spots that would be told apart, if this sheet were run in this blend. A run that
// can't be made separates none.
pub fn separated_by(wash: Wash, sheets: [Sheet], sheet: Sheet, blend: Blend) -> List<Confusion> {
  claim every spot: Confusion {
    result.has(spot)
      == (sheet.can_run(blend)
        and has_solvent(wash, sheets, blend)
        and confusions(wash, sheets).has(spot)
        and is_told_apart(wash, sheets + [sheet.after(blend)], spot.sample, spot.dye))
  }

  if not sheet.can_run(blend) or not has_solvent(wash, sheets, blend) { return [] }
  afterward = sheets + [sheet.after(blend)]
  confusions(wash, sheets).filter(spot => is_told_apart(wash, afterward, spot.sample, spot.dye))
}

// The sheets that have been run, in the order that a hint tries turning them.
pub fn sheets_to_turn(sheets: [Sheet], at_hand: SheetIndex) -> List<SheetIndex> {
  require sheets.size == sheet_count
  claim every index: SheetIndex { result.has(index) == not sheets[index].is_dry() }

  at_hand_first(at_hand).filter(index => not sheets[index].is_dry())
}

// The dry sheet that a hint would spend next, if there is one.
pub fn sheet_to_dab(sheets: [Sheet], at_hand: SheetIndex) -> SheetIndex? {
  require sheets.size == sheet_count
  claim match result {
    some(index) => sheets[index].is_dry()
    none => every sheet in sheets { not sheet.is_dry() }
  }

  at_hand_first(at_hand).first_where(index => sheets[index].is_dry())
}

// A hint keeps to the sheet at hand if it can, and otherwise takes them in their order.
fn at_hand_first(at_hand: SheetIndex) -> List<SheetIndex> {
  claim every index: SheetIndex { result.has(index) }

  var order: List<SheetIndex> = [at_hand]
  for index in 0..sheet_count {
    if index != at_hand { order.push(index) }
  }

  order
}

expect at_hand_first(0) == [0, 1, 2]
expect at_hand_first(1) == [1, 0, 2]
expect at_hand_first(2) == [2, 0, 1]
