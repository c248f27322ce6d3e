// The dialog that explains the game.
import widgets/dialog

pub view Help(on.close) {
  <dialog.Dialog aria-label="How to play" on.close={on.close()}>
    <h2>"How to play"</h2>
    <p>
      "The stain holds exactly the dyes of the garments that ran. But there are four dyes of each "
      "color, and the eye can't tell them apart. Paper can."
    </p>
    <ol>
      <li>
        <strong>"Dab"</strong> " up to five samples on a sheet, by picking them off the line."
      </li>
      <li>
        <strong>"Run"</strong>
        " it in a blend of solvents. A dye always climbs the same distance in the same blend, on any sheet."
      </li>
      <li>
        <strong>"Compare"</strong>
        " each garment with the rings, which trace the stain. If it has a spot that the stain lacks, it's clean."
      </li>
      <li>
        <strong>"Turn"</strong>
        " the sheet and run it in another blend. Dyes that climbed together may part. Pick a spot, "
        "and ◆ marks each blend that would part all the dyes that it could be. That costs no star."
      </li>
      <li>
        <strong>"Accuse"</strong>
        " the garments whose dyes, put together, are the stain's. Only one group of the right size fits."
      </li>
    </ol>
    <p>
      "Each wash gets three sheets and one accusation. A win earns a star, with another for leaving a "
      "sheet unused, and another for taking no hints. Any press of Hint costs that star, even if "
      "it has no run to suggest."
    </p>
    <p>
      "In an " <strong>"Eco wash"</strong> ", solvent is short. Each run or turn pours its blend's "
      "four measures from three bottles, which hold enough for just three. A blend that can't be "
      "poured is struck through. No one blend will settle it, so plan each run."
    </p>
    <footer><button class="primary" autofocus on.click={on.close()}>"To the bench"</button></footer>
  </dialog.Dialog>
}
