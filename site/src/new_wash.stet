// The dialog for choosing another wash.
import widgets/dialog
import ./play
import ./progress { Progress }
import ./wash { Cycle }
import ./wash_name { WashName, WashNumber, last_wash_number }

pub view NewWash(on.close) {
  var cycle = play.wash_name.cycle
  var number: WashNumber? = play.progress.next_number(play.wash_name.cycle)
  live chosen = @number.map(typed => WashName(@cycle, typed))
  live notice = @chosen.map(name => notice_for(play.progress, name)) else ""

  fn pick_cycle(picked: Cycle) {
    @cycle = picked
    @number = play.progress.next_number(picked)
  }

  fn start(name: WashName) {
    play.start_wash(name)
    on.close()
  }

  // When a row is removed, its list takes the focus, or the dialog does if that was the last.
  <dialog.Dialog class="new-wash" aria-label="New wash" tabindex="-1" on.close={on.close()}>
    <h2>"Put on a new wash"</h2>
    <form on.submit={if @chosen is some(name) { start(name) }}>
      <fieldset aria-label="Cycle">
        for choice in Cycle.all {
          <label>
            <input
              type="radio"
              name="cycle"
              aria-label={choice.label}
              checked={@cycle == choice}
              on.change={pick_cycle(choice)}
            />
            <span>
              <strong>{choice.label}</strong>
              ": {choice.how_many()} ran"
              if choice == :eco {
                ", and the bottles hold solvent for just three runs or turns"
              }
              <small class="record">{play.progress.record_in(choice)}</small>
            </span>
          </label>
        }
      </fieldset>
      <label>
        "Number"
        <input inputmode="numeric" aria-label="Number" value={edit @number}/>
        <small>
          "From 1 to {last_wash_number}. A friend who picks the same one gets the same wash."
        </small>
      </label>
      if not @notice.is_empty() { <p class="alert">{@notice}</p> }
      <LeftMidway on.carry_on={start(value)}/>
      <footer>
        // This is in the footer so that it's in view whenever Start or Carry on is.
        if play.progress.is_practicing() {
          <p class="alert">
            "{play.wash_name.label()} is only practice, so you'll lose its sheets and marks."
          </p>
        }
        <button type="button" on.click={on.close()}>"Cancel"</button>
        <button class="primary" disabled={@number is none}>"Start"</button>
      </footer>
    </form>
  </dialog.Dialog>
}

view LeftMidway(on.carry_on: WashName) {
  live games = play.progress.left_midway()

  if @games.is_empty() { return }
  <section class="midway">
    <h3 id="midway-heading">"Left midway"</h3>
    <ul aria-labelledby="midway-heading" tabindex="-1">
      for game in @games key game.name() {
        label = game.name().label()
        runs = game.run_count()
        <li>
          <p>
            "{label}: "
            <span>
              {if runs == 0 { "no runs" } else { runs.with_noun("run", "runs") }}
            </span>
          </p>
          <button
            type="button"
            class="small"
            aria-label="Carry on with {label}"
            on.click={on.carry_on(game.name())}
          >
            "Carry on"
          </button>
          <button
            type="button"
            class="ghost small"
            aria-label="Remove {label}"
            on.click={play.remove_wash(game.name())}
          >
            "Remove"
          </button>
        </li>
      }
    </ul>
  </section>
}

fn notice_for(progress: Progress, name: WashName) -> Text {
  if progress.is_midway(name) {
    return "You've begun this wash, so you'll carry on with the same sheets."
  }

  if progress.has_finished(name) {
    return "You've finished this wash, so playing it again won't change your record."
  }

  in_play = progress.game.name()
  if not progress.is_midway(in_play) { return "" }
  "{in_play.label()} will be kept as it is, until you choose it again."
}
