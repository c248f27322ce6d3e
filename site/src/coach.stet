// The line of advice above the controls, which says what to do next.
import ./blends { Blend }
import ./dyes { Hue }
import ./evidence { can_trace_stain }
import ./game { Game, SheetIndex }
import ./hints { Hint, separated_by }
import ./scene { tracing_for }
import ./sheets { Sheet }
import ./verdict { in_words }
import ./wash { Wash }

pub const rings_warning =
  "Turning it in this blend will take its rings away. The notebook keeps its ✕ marks."

pub fn advise(sheets: [Sheet], sheet: Sheet, blend: Blend) -> Text {
  if sheet.lanes.is_empty() {
    return "The stain holds exactly the dyes of whatever ran. "
      + "Pick it off the line, with up to four garments, to dab them on this sheet."
  }

  if sheet.is_dry() {
    if sheet.lanes.has(:stain) or can_trace_stain(sheets, [blend]) {
      return "Choose a blend, and run the sheet. Each dye will climb its own distance."
    }

    return "The stain hasn't been run in this blend. Dab it too, or you'll have nothing to compare."
  }

  reading = if can_trace_stain(sheets, sheet.runs) {
    "The rings trace the stain. A garment is clean if it has a spot with no ring of that color."
  } else {
    "There are no rings, since no sheet has had the stain run in this way."
  }

  "{reading} {next_step(sheets, sheet)}"
}

// Whether the sheet has rings, and turning it in this blend would leave it none. The rings that it
// has come from the `dried` sheets. But a turn has to wait for a run that's still climbing, so
// those that it would keep come from all of the game's.
pub fn would_lose_rings(dried: [Sheet], sheets: [Sheet], sheet: Sheet, blend: Blend) -> Bool {
  if sheet.is_dry() or not sheet.can_run(blend) { return false }
  turned_sheet = sheet.after(blend)
  can_trace_stain(dried, sheet.runs)
    and not can_trace_stain(sheets + [turned_sheet], turned_sheet.runs)
}

// The warning is given just when the player sees rings, can make the turn, and then sees none.
// Nothing calls this. It ties the warning to the game's own move, and to the rings that are drawn.
pub fn warning_comes_true(
  take game: Game,
  dried: [Sheet],
  wash: Wash,
  index: SheetIndex,
  blend: Blend,
) -> Bool {
  claim result

  if game.is_over or wash.stain.is_empty() { return true }
  is_warned = would_lose_rings(dried, game.sheets, game.sheets[index], blend)
  had_rings = not tracing_for(game.sheets[index], dried, wash).is_empty()
  is_turned = game.run(index, blend)
  has_rings = not tracing_for(game.sheets[index], game.sheets, wash).is_empty()
  is_warned == (had_rings and is_turned and not has_rings)
}

fn next_step(sheets: [Sheet], sheet: Sheet) -> Str {
  if not sheet.is_turned() {
    return "To part lookalikes, choose another blend and turn the sheet."
  }

  if sheets.any(other => other.is_dry()) { return "Pick a garment to start the next sheet." }
  if sheets.any(other => not other.is_turned()) { return "Another sheet can still be turned." }
  "That's all the paper, so it's time to accuse."
}

pub fn explain_hint(wash: Wash, sheets: [Sheet], hint: Hint) -> Text {
  separated = separated_by(wash, sheets, hint.sheet, hint.blend)
  hues = Hue.all.filter(hue => separated.any(spot => spot.dye.hue == hue))
  names = in_words(hues.map(hue => Text(hue.name)), "and")
  verb = if hint.sheet.is_dry() { "Run" } else { "Turn" }
  "{verb} this sheet in {hint.blend.recipe()}. That will separate {names} spots that are still confused."
}
