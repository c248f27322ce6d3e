// The page's state, and what each control does to it.
import widgets/toasts
import ./dealer { deal }
import ./game { Game, Mark, SheetIndex }
import ./garments { Garment }
import ./sheets { Sample, lanes_on_a_sheet }

pub var game = Game(:cottons, 1)
pub var sheet_index: SheetIndex = 0

// A move doesn't change this, so the wash isn't dealt again after each one.
live wash_name = (@game.cycle, @game.number)
pub live wash = deal(@wash_name.0, @wash_name.1)

pub live sheet = @game.sheets[@sheet_index]

pub fn pick_sheet(index: SheetIndex) { @sheet_index = index }

pub fn toggle_dab(sample: Sample) {
  if not @game.toggle_dab(@sheet_index, sample) {
    toasts.show("A sheet has just {lanes_on_a_sheet} lanes. Pick a sample again to take it off.")
  }
}

pub fn toggle_mark(garment: Garment, mark: Mark) { @game.toggle_mark(garment, mark) }
