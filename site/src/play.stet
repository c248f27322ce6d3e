// The page's state, and what each control does to it.
import widgets/dialog
import widgets/toasts
import ./blends { Blend }
import ./coach { advise, explain_hint }
import ./dealer { deal }
import ./evidence { confusions }
import ./game { Game, Mark, SheetIndex, sheet_count }
import ./garments { Garment }
import ./hints { Hint, find_hint }
import ./motion { Motion, motion_after }
import ./sheets { Sample, lanes_on_a_sheet }
import ./verdict { garment_names, proof_sheet }

pub var game = Game(:cottons, 1)
pub var sheet_index = 0
pub var blend = Blend.wwvs

// The run that's being shown, if there is one.
data Showing { sheet_index: Int, motion: Motion }

var showing: Showing? = none
var last_hint: Hint? = none

// A move doesn't change this, so the wash isn't dealt again after each one.
live wash_name = (@game.cycle, @game.number)
pub live wash = deal(@wash_name.0, @wash_name.1)

// When the game is over, the proof comes after the player's own sheets.
pub const proof_index = sheet_count

pub live papers = if @game.is_over {
  @game.sheets + [proof_sheet(@wash, @game.suspects)]
} else {
  @game.sheets
}

pub live sheet = @papers[@sheet_index]
pub live is_running = @showing is not none
pub live can_run = not @is_running and @sheet.can_run(@blend)

pub live sheet_motion = match @showing {
  some(run) if run.sheet_index == @sheet_index => run.motion
  else => Motion {}
}

// A hint is shown only while the bench is set as it says.
pub live is_hinting = @last_hint is some(hint)
  and (hint.index, hint.sheet, hint.blend) == (@sheet_index, @sheet, @blend)

pub live advice = match @last_hint {
  some(hint) if @is_hinting => explain_hint(@wash, @game.sheets, hint)
  _ if not @sheet_motion.is_over() => "Watch the dyes climb…"
  else => advise(@game.sheets, @sheet, @blend)
}

pub fn pick_blend(picked: Blend) { @blend = picked }

pub fn pick_sheet(index: Int) { @sheet_index = index }

// If the sheet at hand has been run, the dab goes on one that hasn't.
pub fn toggle_dab(sample: Sample) {
  if not @sheet.is_dry() {
    @sheet_index = @game.first_dry_sheet() else return toasts.show("There's no dry paper left.")
    if @sheet.lanes.has(sample) { return }
  }

  index = SheetIndex.of(@sheet_index) else return
  if not @game.toggle_dab(index, sample) {
    toasts.show("A sheet has just {lanes_on_a_sheet} lanes. Pick a sample again to take it off.")
  }
}

pub fn toggle_mark(garment: Garment, mark: Mark) { @game.toggle_mark(garment, mark) }

pub fn run_sheet() {
  index = SheetIndex.of(@sheet_index) else return
  if @game.run(index, @blend) { show_run() }
}

pub fn ask_for_hint() {
  at_hand = SheetIndex.of(@sheet_index) else return
  hint = find_hint(@wash, @game.sheets, at_hand) else return toasts.show(why_no_hint())
  @game.take_hint(hint.index, hint.sheet)
  @sheet_index = hint.index
  @blend = hint.blend
  @last_hint = hint
}

fn why_no_hint() -> Str {
  if confusions(@wash, @game.sheets).is_empty() {
    "No spots are confused any more. Find the garments whose spots add up to the stain's."
  } else {
    "No run that's left would separate the spots that are still confused."
  }
}

pub action accuse() {
  skip if running

  question = "Accuse {garment_names(@game.suspects)}?"
  if not await dialog.confirm(
    question,
    detail: "You only get one accusation.",
    accept: "Yes, accuse",
  ) {
    return
  }

  @game.accuse()
  if not @game.is_over { return }
  @sheet_index = proof_index
  show_run()
}

// Plays out the last run of the sheet at hand.
action show_run() {
  restart if running

  @showing = none
  if Window.matches_media("(prefers-reduced-motion: reduce)") { return }
  (index, is_turn) = (@sheet_index, @sheet.is_turned())
  @showing = Showing { sheet_index: index, motion: motion_after(0.0, is_turn) }
  start = await Window.next_frame()
  loop {
    now = await Window.next_frame()
    shown = motion_after((now - start) / 1000.0, is_turn)
    if shown.is_over() { break }
    @showing = Showing { sheet_index: index, motion: shown }
  }

  @showing = none
}
