// The washing line, with the stain and the eight suspects.
import browser
import ./cloth_picture { paint_garment, paint_stain }
import ./game { Mark }
import ./garments { Garment }
import ./play
import ./sheets { Sample }

pub view WashingLine() {
  <ul id="line" tabindex="-1" class="line" aria-label="The washing line">
    <li class="stain">
      <DabButton sample={:stain} detail="murky pink">
        <canvas
          width="240"
          height="240"
          aria-hidden="true"
          on.mount={paint_stain(element)}
        ></canvas>
      </DabButton>
      <small>"It was white."</small>
    </li>
    for garment in Garment.all { <Suspect garment={garment}/> }
  </ul>
}

view Suspect(garment: Garment) {
  live hues = play.wash.load.hues_in(garment)
  live is_caught = play.game.is_over and play.wash.guilty.has(garment)
  live is_faded = if play.game.is_over { not @is_caught } else { play.game.cleared.has(garment) }

  <li class.faded={@is_faded} class.caught={@is_caught}>
    <DabButton sample={:garment(garment)} detail={@hues.map(hue => hue.name).join(", ")}>
      <canvas
        key={@hues}
        width="240"
        height="240"
        aria-hidden="true"
        on.mount={paint_garment(element, garment, @hues)}
      ></canvas>
    </DabButton>
    <div class="marks">
      <MarkButton garment={garment} mark={:cleared} word="Clean"/>
      <MarkButton garment={garment} mark={:suspected} word="Ran"/>
    </div>
  </li>
}

view DabButton(sample: Sample, detail: Str, children: view()) {
  <button
    class="plain cloth"
    aria-label="Dab {sample.label()}"
    aria-description={detail}
    aria-pressed={play.sheet.is_dry() and play.sheet.lanes.has(sample)}
    disabled={play.game.is_over}
    on.click={play.toggle_dab(sample)}
  >
    children()
    <span class="name">{sample.label()}</span>
  </button>
}

view MarkButton(garment: Garment, mark: Mark, word: Str) {
  <button
    class="plain mark-{mark.name}"
    aria-label="{garment.label}: {word}"
    aria-pressed={play.game.mark_on(garment) == mark}
    disabled={play.game.is_over}
    on.click={play.toggle_mark(garment, mark)}
  >
    {word}
  </button>
}
