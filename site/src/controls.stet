// The panel beside the bench, where a blend is picked and a sheet is run.
import icons { Icon }
import ./blends { Blend, Solvent, measures_in_a_blend }
import ./bottles { Bottles, short_solvents }
import ./coach { rings_warning }
import ./play
import ./sheets { Sheet }
import ./shelf { Bottle }
import ./verdict { in_words }

pub view Controls() {
  live lack = if play.is_ready { shortage(play.bottles, play.blend) } else { none }

  <section class="panel" aria-label="Controls">
    <h2>"{play.wash_name.cycle.how_many()} ran. Which?"</h2>
    <p class="advice" class.hint={play.is_hinting} role="status">
      {play.advice}
      if play.are_rings_at_risk {
        " "
        <strong class="rings-warning"><Icon name={icons.triangle_alert}/>{rings_warning}</strong>
      }
    </p>
    <div class="mixing">
      <BlendPicker/>
      if play.bottles is some(left) {
        <p class="left" role="status">
          "{left.water} water, {left.vinegar} vinegar and {left.spirit} spirit left."
        </p>
      }
      <p class="key">
        if play.marked_blends.is_empty() {
          "Pick a spot to mark the blends that part its dyes."
        } else {
          <span class="diamond">"◆"</span> " parts all the dyes that this spot could be."
        }
      </p>
    </div>
    <button
      class="primary"
      class.short={@lack is not none}
      disabled={not play.can_run}
      on.click={play.run_sheet()}
    >
      {@lack else Text(run_label(play.sheet, play.blend))}
    </button>
    <div class="others">
      <button disabled={play.is_running} on.click={play.ask_for_hint()}>
        <Icon name={icons.lightbulb}/>"Hint"
      </button>
      <button disabled={not play.game.can_accuse()} on.click={play.accuse()}>
        <Icon name={icons.gavel}/>"Accuse"
      </button>
    </div>
    <p class="tally">
      "To accuse, mark {play.wash_name.cycle.how_many()} “Ran” ({play.game.suspects.size()} so far)."
    </p>
  </section>
}

fn run_label(sheet: Sheet, blend: Blend) -> Str {
  if sheet.is_dry() { return "Run the sheet" }
  if sheet.is_turned() { return "This sheet is finished" }
  if sheet.runs.has(blend) { "Choose another blend to turn it" } else { "Turn it and run again" }
}

// Says what's short, if the blend can't be poured.
fn shortage(left: Bottles?, blend: Blend) -> Text? {
  short = short_solvents(left, blend)
  if short.is_empty() { return none }
  "Not enough {in_words(short.map(solvent => Text(solvent.label)), "or")}"
}

// The blends make a triangle, with a pure solvent at each corner.
view BlendPicker() {
  <fieldset class="triangle">
    <legend>"Blend: " <strong>{play.blend.recipe()}</strong></legend>
    for solvent in Solvent.all {
      <span class="corner corner-{solvent.name}" aria-hidden="true">{solvent.label}</span>
      if play.bottles is some(left) {
        <Bottle
          solvent={solvent}
          left={left.measures_of(solvent)}
          wanted={play.blend.measures_of(solvent)}
        />
      }
    }
    for spirit in reverse 0..=measures_in_a_blend {
      <div class="tier">
        for blend in Blend.all.filter(blend => blend.spirit == spirit) {
          <BlendChoice blend={blend}/>
        }
      </div>
    }
  </fieldset>
}

// What a screen reader is told of a blend's diamond and its slash.
fn describe_choice(is_marked: Bool, lack: Text?) -> Text? {
  var notes = List<Text>()
  if is_marked {
    notes.push("Parts all the dyes that the picked spot could be.")
  }

  if lack is some(words) { notes.push("Unavailable. {words}.") }
  if notes.is_empty() { none } else { notes.join(" ") }
}

view BlendChoice(blend: Blend) {
  live is_marked = play.marked_blends.has(blend)
  live lack = shortage(play.bottles, blend)

  <label
    class="choice"
    class.used={play.game.sheets.any(sheet => sheet.runs.has(blend))}
    class.marked={@is_marked}
    class.unavailable={@lack is not none}
  >
    <input
      type="radio"
      name="blend"
      aria-label={blend.recipe()}
      aria-description={describe_choice(@is_marked, @lack)}
      checked={play.blend == blend}
      on.change={play.pick_blend(blend)}
    />
    <span class="dish">
      for solvent in Solvent.all {
        for measure in 0..blend.measures_of(solvent) {
          <span class="measure-{solvent.name}"></span>
        }
      }
    </span>
    if @is_marked { <span class="diamond" aria-hidden="true">"◆"</span> }
  </label>
}
