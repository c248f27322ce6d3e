// The page's state, and what each control does to it.
import storage
import widgets/dialog
import widgets/toasts
import ./blends { Blend }
import ./bottles { can_pour }
import ./coach { advise, advise_while_running, explain_hint, would_lose_rings }
import ./dealer { deal }
import ./dyes { Dye, parting_blends }
import ./game { Game, Mark, SheetIndex, sheet_count }
import ./garments { Garment }
import ./hints { Hint }
import ./motion { Motion, motion_after }
import ./progress { Progress }
import ./sheets { Sample, Sheet, Spot, lanes_on_a_sheet }
import ./verdict { garment_names, proof_sheet }
import ./wash_name { WashName }

live saved = storage.slot("which-sock-ran", Progress(), on.outside_change: catch_up())

pub live progress = @saved.value
pub live game = @progress.game

// The game as it stood after the last move, whichever tab made it.
var known_game = @game

// Whether the player has made a move, or dismissed the news that their save couldn't be read.
var has_moved_on = false

// A tab that's open when the save is spoiled keeps its own copy, so it isn't starting afresh.
task report_unreadable_save {
  run while @saved.is_unreadable and @progress == Progress() and not @has_moved_on

  // Unlike a plain toast, this one goes when the task is stopped.
  news = "Your saved game couldn't be read, so you're starting afresh."
  _ = await toasts.show_with_button(news, "OK", kind: :warning, duration: 0s)
  @has_moved_on = true
}

// Until a sheet is picked, the one at hand is the last that has anything on it.
var picked_index: Int? = none
pub var blend = Blend.wwvs

// The run that's being shown, if there is one.
data Showing { sheet_index: Int, motion: Motion }

var showing: Showing? = none
var last_hint: Hint? = none

// A spot that was picked, with the sheet as it was then.
var last_pick: (Sheet, Spot)? = none

// A move doesn't change this, so the wash isn't dealt again after each one.
pub live wash_name = @game.name()
pub live wash = deal(@wash_name)

// When the game is over, the proof comes after the player's own sheets.
pub const proof_index = sheet_count

pub live papers = if @game.is_over {
  @game.sheets + [proof_sheet(@wash, @game.suspects)]
} else {
  @game.sheets
}

// Another tab can start a new wash, which takes the proof away.
pub live sheet_index = match @picked_index {
  some(index) if index < @papers.size => index
  else => @papers.find_last_where(paper => not paper.lanes.is_empty()) else 0
}

pub live sheet = @papers[@sheet_index]
pub live is_running = @showing is not none
pub live bottles = @game.bottles()

// Whether nothing but a lack of solvent could stop the run.
pub live is_ready = not @is_running and @sheet.can_run(@blend)
pub live can_run = @is_ready and can_pour(@bottles, @blend)

pub live sheet_motion = match @showing {
  some(run) if run.sheet_index == @sheet_index => run.motion
  else => Motion {}
}

// The player's sheets, without a run that's still being shown, so that nothing spoils it.
pub live dried_sheets = List.filled_by(sheet_count, index => {
  paper = @game.sheets[index]
  is_wet = @wet_index == index and not paper.is_dry()
  if is_wet { Sheet { ..paper, runs: paper.runs[..paper.runs.size - 1] } } else { paper }
})

live wet_index = @showing?.sheet_index

pub live picked_spot: Spot? = match @last_pick {
  some((paper, spot)) if paper == @sheet => spot
  else => none
}

pub live candidates = @picked_spot?.candidates(@sheet.runs) else List<Dye>()
pub live marked_blends = parting_blends(@candidates)

// A hint is shown only while the bench is set as it says.
pub live is_hinting = @last_hint is some(hint)
  and (hint.index, hint.sheet, hint.blend) == (@sheet_index, @sheet, @blend)

pub live advice = match @last_hint {
  some(hint) if @is_hinting => explain_hint(@wash, @game.sheets, hint)
  _ if not @sheet_motion.is_over() => advise_while_running(@bottles)
  else => advise(@dried_sheets, @sheet, @blend, @bottles)
}

// A sheet gets its rings as it dries, so it has none to lose while its own run is being shown.
pub live are_rings_at_risk = @sheet_motion.is_over()
  and would_lose_rings(@dried_sheets, @game.sheets, @sheet, @blend, @bottles)

pub fn pick_blend(picked: Blend) { @blend = picked }

pub fn pick_spot(spot: Spot?) { @last_pick = spot.map(picked => (copy @sheet, picked)) }

pub fn pick_sheet(index: Int) { @picked_index = index }

// A tab that was asleep may show an old game, and another tab can play while a question is open. So
// a move is made only if the saved game is the one that the player saw. Otherwise this says what
// came of it, and returns none.
fn save_move<R: Owned>(seen: Game, outcome: Str, move: pure fn(edit Progress) -> R) -> R? {
  made = @saved.change(it => if it.game == seen { some(move(edit it)) } else { none })
  if made is none {
    toasts.show("The game changed in another tab, so {outcome}.")
  } else {
    @has_moved_on = true
    @known_game = @game
  }

  made
}

// If the sheet at hand has been run, the dab goes on one that hasn't.
pub fn toggle_dab(sample: Sample) {
  if not @sheet.is_dry() {
    @picked_index = @game.first_dry_sheet() else return toasts.show("There's no dry paper left.")
    if @sheet.lanes.has(sample) { return }
  }

  index = SheetIndex.of(@sheet_index) else return
  @picked_index = index
  if save_move(@game, "nothing was dabbed", it => it.toggle_dab(index, sample)) == false {
    toasts.show("A sheet has just {lanes_on_a_sheet} lanes. Pick a sample again to take it off.")
  }
}

pub fn toggle_mark(garment: Garment, mark: Mark) {
  _ = save_move(@game, "nothing was marked", it => it.toggle_mark(garment, mark))
}

pub fn run_sheet() {
  index = SheetIndex.of(@sheet_index) else return
  chosen = @blend
  if save_move(@game, "the sheet wasn't run", it => it.run(index, chosen)) != true { return }

  // The new evidence may have made the last hint untrue.
  @last_hint = none
  show_run()
}

pub fn ask_for_hint() {
  at_hand = SheetIndex.of(@sheet_index) else return
  answer = save_move(@game, "ask again", it => it.take_hint(at_hand)) else return
  match answer {
    :run(hint) => {
      @picked_index = hint.index
      @blend = hint.blend
      @last_hint = hint
    }
    :nothing_confused => toasts.show(
      "No spots are confused any more. Find the garments whose dyes add up to the stain's. If one hasn't been run, go by its colors."
    )
    :no_useful_run =>
      toasts.show("No run that's left would separate the spots that are still confused.")
  }
}

pub action accuse() {
  skip if running

  asked = copy @game
  question = "Accuse {garment_names(asked.suspects)}?"
  if not await dialog.confirm(
    question,
    detail: "You only get one accusation.",
    accept: "Yes, accuse",
  ) {
    return
  }

  if save_move(asked, "nobody was accused here", it => it.accuse()) is none { return }
  @picked_index = proof_index
  show_run()
}

pub fn start_wash(name: WashName) {
  if save_move(@game, "no wash was started here", it => it.start(name)) is none { return }
  tidy_bench()
  @picked_index = none
}

pub fn start_next_wash() {
  cycle = @wash_name.cycle
  start_wash(WashName(cycle, @progress.next_number(cycle)))

  // The button that was pressed has gone, and a new game begins at the line.
  Window.focus("line")
}

pub fn remove_wash(name: WashName) {
  _ = save_move(@game, "no wash was removed", it => it.remove(name))
}

// Another tab has saved. If it only removed a wash from the list, the bench is still true.
fn catch_up() {
  if @game != @known_game { tidy_bench() }
  @known_game = @game
}

// Drops all that was being shown about a game which has now been replaced.
fn tidy_bench() {
  show_run.stop()
  @showing = none
  @last_hint = none
  @last_pick = none
}

// Plays out the last run of the sheet at hand.
action show_run() {
  restart if running

  // On a phone, the button that started this is a long way below the paper.
  Window.scroll_into_view("paper")
  @showing = none
  if Window.matches_media("(prefers-reduced-motion: reduce)") { return }
  (index, is_turn) = (@sheet_index, @sheet.is_turned())
  @showing = Showing { sheet_index: index, motion: motion_after(0.0, is_turn) }
  start = await Window.next_frame()
  loop {
    now = await Window.next_frame()
    shown = motion_after((now - start) / 1000.0, is_turn)
    if shown.is_over() { break }
    @showing = Showing { sheet_index: index, motion: shown }
  }

  @showing = none
}
