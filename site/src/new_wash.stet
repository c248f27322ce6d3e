// The dialog for choosing another wash.
import widgets/dialog
import ./dealer { WashNumber, last_wash_number }
import ./game { Game }
import ./play
import ./progress { Progress }
import ./wash { Cycle }

pub view NewWash(on.close) {
  var cycle = play.game.cycle
  var number: WashNumber? = play.progress.next_number(play.game.cycle)
  live notice = @number.map(chosen => notice_for(play.progress, @cycle, chosen)) else ""

  fn pick_cycle(picked: Cycle) {
    @cycle = picked
    @number = play.progress.next_number(picked)
  }

  fn start(chosen_cycle: Cycle, chosen: WashNumber) {
    play.start_wash(chosen_cycle, chosen)
    on.close()
  }

  // When a row is removed, its list takes the focus, or the dialog does if that was the last.
  <dialog.Dialog class="new-wash" aria-label="New wash" tabindex="-1" on.close={on.close()}>
    <h2>"Put on a new wash"</h2>
    <form on.submit={if @number is some(chosen) { start(@cycle, chosen) }}>
      <fieldset aria-label="Cycle">
        for choice in Cycle.all {
          <label>
            <input
              type="radio"
              name="cycle"
              aria-label={choice.label}
              checked={@cycle == choice}
              on.change={pick_cycle(choice)}
            />
            <span>
              <strong>{choice.label}</strong>
              ": {choice.how_many()} ran"
              if choice == :eco {
                ", and the bottles hold solvent for just three runs or turns"
              }
              <small class="record">{play.progress.record_in(choice)}</small>
            </span>
          </label>
        }
      </fieldset>
      <label>
        "Number"
        <input inputmode="numeric" aria-label="Number" value={edit @number}/>
        <small>
          "From 1 to {last_wash_number}. A friend who picks the same one gets the same wash."
        </small>
      </label>
      if not @notice.is_empty() { <p class="alert">{@notice}</p> }
      <LeftMidway on.carry_on={start(value.cycle, value.number)}/>
      <footer>
        // This is in the footer so that it's in view whenever Start or Carry on is.
        if play.progress.is_practicing() {
          <p class="alert">
            "{play.game.cycle.label}, no. {play.game.number} is only practice, so you'll lose its sheets and marks."
          </p>
        }
        <button type="button" on.click={on.close()}>"Cancel"</button>
        <button class="primary" disabled={@number is none}>"Start"</button>
      </footer>
    </form>
  </dialog.Dialog>
}

view LeftMidway(on.carry_on: Game) {
  live games = play.progress.left_midway()

  if @games.is_empty() { return }
  <section class="midway">
    <h3 id="midway-heading">"Left midway"</h3>
    <ul aria-labelledby="midway-heading" tabindex="-1">
      for game in @games key (game.cycle, game.number) {
        name = "{game.cycle.label}, no. {game.number}"
        runs = game.run_count()
        <li>
          <p>
            "{name}: "
            <span>
              {if runs == 0 { "no runs" } else { runs.with_noun("run", "runs") }}
            </span>
          </p>
          <button
            type="button"
            class="small"
            aria-label="Carry on with {name}"
            on.click={on.carry_on(game)}
          >
            "Carry on"
          </button>
          <button
            type="button"
            class="ghost small"
            aria-label="Remove {name}"
            on.click={play.remove_wash(game.cycle, game.number)}
          >
            "Remove"
          </button>
        </li>
      }
    </ul>
  </section>
}

fn notice_for(progress: Progress, cycle: Cycle, number: WashNumber) -> Text {
  if progress.is_midway(cycle, number) {
    return "You've begun this wash, so you'll carry on with the same sheets."
  }

  if progress.has_finished(cycle, number) {
    return "You've finished this wash, so playing it again won't change your record."
  }

  game = progress.game
  if not progress.is_midway(game.cycle, game.number) { return "" }
  "{game.cycle.label}, no. {game.number} will be kept as it is, until you choose it again."
}
