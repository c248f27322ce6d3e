// The page's state, and what each control does to it.
import widgets/toasts
import ./blends { Blend }
import ./dealer { deal }
import ./game { Game, Mark, SheetIndex }
import ./garments { Garment }
import ./motion { Motion, motion_after }
import ./sheets { Sample, lanes_on_a_sheet }

pub var game = Game(:cottons, 1)
pub var sheet_index: SheetIndex = 0
pub var blend = Blend.wwvs

// The run that's being shown, if there is one.
data Showing { sheet_index: SheetIndex, motion: Motion }

var showing: Showing? = none

// A move doesn't change this, so the wash isn't dealt again after each one.
live wash_name = (@game.cycle, @game.number)
pub live wash = deal(@wash_name.0, @wash_name.1)

pub live sheet = @game.sheets[@sheet_index]
pub live can_run = @showing is none and @sheet.can_run(@blend)

pub live sheet_motion = match @showing {
  some(run) if run.sheet_index == @sheet_index => run.motion
  else => Motion {}
}

pub fn pick_blend(picked: Blend) { @blend = picked }

pub fn pick_sheet(index: SheetIndex) { @sheet_index = index }

// If the sheet at hand has been run, the dab goes on one that hasn't.
pub fn toggle_dab(sample: Sample) {
  if not @sheet.is_dry() {
    @sheet_index = @game.first_dry_sheet() else return toasts.show("There's no dry paper left.")
    if @sheet.lanes.has(sample) { return }
  }

  if not @game.toggle_dab(@sheet_index, sample) {
    toasts.show("A sheet has just {lanes_on_a_sheet} lanes. Pick a sample again to take it off.")
  }
}

pub fn toggle_mark(garment: Garment, mark: Mark) { @game.toggle_mark(garment, mark) }

pub action run_sheet() {
  skip if running

  (index, is_turn) = (@sheet_index, not @sheet.is_dry())
  if not @game.run(index, @blend) { return }
  if Window.matches_media("(prefers-reduced-motion: reduce)") { return }
  @showing = Showing { sheet_index: index, motion: motion_after(0.0, is_turn) }
  start = await Window.next_frame()
  loop {
    now = await Window.next_frame()
    shown = motion_after((now - start) / 1000.0, is_turn)
    if shown.is_over() { break }
    @showing = Showing { sheet_index: index, motion: shown }
  }

  @showing = none
}
