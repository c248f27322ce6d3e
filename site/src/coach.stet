// The line of advice above the controls, which says what to do next.
import ./blends { Blend }
import ./bottles { Bottles, can_pour, can_pour_any }
import ./dyes { Hue }
import ./evidence { can_trace_stain }
import ./game { Game, SheetIndex }
import ./hints { Hint, separated_by }
import ./scene { tracing_for }
import ./sheets { Sheet }
import ./verdict { in_words }
import ./wash { Wash }

pub const rings_warning =
  "Turning it in this blend will take its rings away. The notebook keeps its ✕ marks."

const premise = "The stain holds exactly the dyes of whatever ran."
const out_of_solvent = "There's too little solvent for another run, so it's time to accuse."

pub fn advise_while_running(left: Bottles?) -> Text {
  watch = "Watch the dyes climb…"
  if can_pour_any(left) { watch } else { "{watch} {out_of_solvent}" }
}

pub fn advise(sheets: [Sheet], sheet: Sheet, blend: Blend, left: Bottles?) -> Text {
  if not can_pour_any(left) {
    return "{if sheet.is_dry() { premise } else { reading(sheets, sheet) }} {out_of_solvent}"
  }

  if sheet.lanes.is_empty() {
    return "{premise} Pick it off the line, with up to four garments, to dab them on this sheet."
  }

  if sheet.is_dry() {
    if sheet.lanes.has(:stain) or can_trace_stain(sheets, [blend]) {
      return "Choose a blend, and run the sheet. Each dye will climb its own distance."
    }

    return "The stain hasn't been run in this blend. Dab it too, or you'll have nothing to compare."
  }

  "{reading(sheets, sheet)} {next_step(sheets, sheet)}"
}

fn reading(sheets: [Sheet], sheet: Sheet) -> Str {
  if can_trace_stain(sheets, sheet.runs) {
    "The rings trace the stain. A garment is clean if it has a spot with no ring of that color."
  } else {
    "There are no rings, since no sheet has had the stain run in this way."
  }
}

// Whether the sheet has rings, and turning it in this blend would leave it none. The rings that it
// has come from the `dried` sheets. But a turn has to wait for a run that's still climbing, so
// those that it would keep come from all of the game's.
pub fn would_lose_rings(
  dried: [Sheet],
  sheets: [Sheet],
  sheet: Sheet,
  blend: Blend,
  left: Bottles?,
) -> Bool {
  if sheet.is_dry() or not sheet.can_run(blend) or not can_pour(left, blend) { return false }
  turned_sheet = sheet.after(blend)
  can_trace_stain(dried, sheet.runs)
    and not can_trace_stain(sheets + [turned_sheet], turned_sheet.runs)
}

// The warning is given just when the player sees rings, can make the turn, and then sees none.
// Nothing calls this. It ties the warning to the game's own move, and to the rings that are drawn.
pub fn warning_comes_true(
  take game: Game,
  dried: [Sheet],
  wash: Wash,
  index: SheetIndex,
  blend: Blend,
) -> Bool {
  claim result

  if game.is_over or wash.stain.is_empty() { return true }
  is_warned = would_lose_rings(dried, game.sheets, game.sheets[index], blend, game.bottles())
  had_rings = not tracing_for(game.sheets[index], dried, wash).is_empty()
  spec before = game.sheets
  is_turned = game.run(index, blend)

  // The warning was worked out with the turned sheet added to the others. Here it takes one's
  // place.
  prove if is_turned and not before[index].is_dry() {
    can_trace_stain(before + [game.sheets[index]], game.sheets[index].runs)
      == can_trace_stain(game.sheets, game.sheets[index].runs)
  }

  has_rings = not tracing_for(game.sheets[index], game.sheets, wash).is_empty()
  prove had_rings == (not before[index].is_dry() and can_trace_stain(dried, before[index].runs))
  prove if is_turned {
    has_rings == can_trace_stain(game.sheets, game.sheets[index].runs)
  }

  prove if is_turned { game.sheets[index] == before[index].after(blend) }
  is_warned == (had_rings and is_turned and not has_rings)
}

fn next_step(sheets: [Sheet], sheet: Sheet) -> Str {
  if not sheet.is_turned() {
    return "To part lookalikes, choose another blend and turn the sheet."
  }

  if sheets.any(other => other.is_dry()) { return "Pick a garment to start the next sheet." }
  if sheets.any(other => not other.is_turned()) { return "Another sheet can still be turned." }
  "That's all the paper, so it's time to accuse."
}

pub fn explain_hint(wash: Wash, sheets: [Sheet], hint: Hint) -> Text {
  separated = separated_by(wash, sheets, hint.sheet, hint.blend)
  step = "{if hint.sheet.is_dry() { "Run" } else { "Turn" }} this sheet in {hint.blend.recipe()}."
  if separated.is_empty() {
    return "{step} That won't be enough by itself, so another run must follow."
  }

  hues = Hue.all.filter(hue => separated.any(spot => spot.dye.hue == hue))
  names = in_words(hues.map(hue => Text(hue.name)), "and")
  "{step} That will separate {names} spots that are still confused."
}
