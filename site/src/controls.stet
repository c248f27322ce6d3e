// The panel beside the bench, where a blend is picked and a sheet is run.
import icons { Icon }
import ./blends { Blend, Solvent, measures_in_a_blend }
import ./coach { rings_warning }
import ./play
import ./sheets { Sheet }

pub view Controls() {
  <section class="panel" aria-label="Controls">
    <h2>"{play.game.cycle.how_many()} ran. Which?"</h2>
    <p class="advice" class.hint={play.is_hinting} role="status">
      {play.advice}
      if play.are_rings_at_risk {
        " "
        <strong class="rings-warning"><Icon name={icons.triangle_alert}/>{rings_warning}</strong>
      }
    </p>
    <BlendPicker/>
    <button class="primary" disabled={not play.can_run} on.click={play.run_sheet()}>
      {run_label(play.sheet, play.blend)}
    </button>
    <div class="others">
      <button disabled={play.is_running} on.click={play.ask_for_hint()}>
        <Icon name={icons.lightbulb}/>"Hint"
      </button>
      <button disabled={not play.game.can_accuse()} on.click={play.accuse()}>
        <Icon name={icons.gavel}/>"Accuse"
      </button>
    </div>
    <p class="tally">
      "To accuse, mark {play.game.cycle.how_many()} “Ran” ({play.game.suspects.size()} so far)."
    </p>
  </section>
}

fn run_label(sheet: Sheet, blend: Blend) -> Str {
  if sheet.is_dry() { return "Run the sheet" }
  if sheet.is_turned() { return "This sheet is finished" }
  if sheet.runs.has(blend) { "Choose another blend to turn it" } else { "Turn it and run again" }
}

// The blends make a triangle, with a pure solvent at each corner.
view BlendPicker() {
  <fieldset class="triangle">
    <legend>"Blend: " <strong>{play.blend.recipe()}</strong></legend>
    for solvent in Solvent.all {
      <span class="corner corner-{solvent.name}" aria-hidden="true">{solvent.label}</span>
    }
    for spirit in reverse 0..=measures_in_a_blend {
      <div class="tier">
        for blend in Blend.all.filter(blend => blend.spirit == spirit) {
          <BlendChoice blend={blend}/>
        }
      </div>
    }
  </fieldset>
}

view BlendChoice(blend: Blend) {
  <label class="choice" class.used={play.game.sheets.any(sheet => sheet.runs.has(blend))}>
    <input
      type="radio"
      name="blend"
      aria-label={blend.recipe()}
      checked={play.blend == blend}
      on.change={play.pick_blend(blend)}
    />
    for solvent in Solvent.all {
      for measure in 0..blend.measures_of(solvent) { <span class="measure-{solvent.name}"></span> }
    }
  </label>
}
