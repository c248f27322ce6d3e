// The line of advice above the controls, which says what to do next.
import ./blends { Blend }
import ./dyes { Hue }
import ./evidence { can_trace_stain }
import ./hints { Hint, separated_by }
import ./sheets { Sheet }
import ./verdict { in_words }
import ./wash { Wash }

pub fn advise(sheets: [Sheet], sheet: Sheet, blend: Blend) -> Text {
  if sheet.lanes.is_empty() {
    return "The stain holds exactly the dyes of whatever ran. "
      + "Pick it off the line, with up to four garments, to dab them on this sheet."
  }

  if sheet.is_dry() {
    if sheet.lanes.has(:stain) or can_trace_stain(sheets, [blend]) {
      return "Choose a blend, and run the sheet. Each dye will climb its own distance."
    }

    return "The stain hasn't been run in this blend. Dab it too, or you'll have nothing to compare."
  }

  reading = if can_trace_stain(sheets, sheet.runs) {
    "The rings trace the stain. A garment is clean if it has a spot with no ring of that color."
  } else {
    "There are no rings, since no sheet has had the stain run in this way."
  }

  "{reading} {next_step(sheets, sheet)}"
}

fn next_step(sheets: [Sheet], sheet: Sheet) -> Str {
  if not sheet.is_turned() {
    return "To part lookalikes, choose another blend and turn the sheet."
  }

  if sheets.any(other => other.is_dry()) { return "Pick a garment to start the next sheet." }
  if sheets.any(other => not other.is_turned()) { return "Another sheet can still be turned." }
  "That's all the paper, so it's time to accuse."
}

pub fn explain_hint(wash: Wash, sheets: [Sheet], hint: Hint) -> Text {
  separated = separated_by(wash, sheets, hint.sheet, hint.blend)
  hues = Hue.all.filter(hue => separated.any(spot => spot.dye.hue == hue))
  names = in_words(hues.map(hue => Text(hue.name)), "and")
  verb = if hint.sheet.is_dry() { "Run" } else { "Turn" }
  "{verb} this sheet in {hint.blend.recipe()}. That will separate {names} spots that are still confused."
}
