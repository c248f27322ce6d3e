// The washing line, with the stain and the eight suspects.
import browser
import ./cloth_picture { paint_garment, paint_stain }
import ./game { Mark }
import ./garments { Garment }
import ./play

pub view WashingLine() {
  <ul class="line" aria-label="The washing line">
    <li class="stain">
      <div class="cloth">
        <canvas
          width="240"
          height="240"
          aria-hidden="true"
          on.mount={paint_stain(element)}
        ></canvas>
        <span class="name">"Stain"</span>
      </div>
      <small>"It was white."</small>
    </li>
    for garment in Garment.all { <Suspect garment={garment}/> }
  </ul>
}

view Suspect(garment: Garment) {
  live hues = play.wash.load.hues_in(garment)

  <li class="is-{play.game.mark_on(garment).name}">
    <div class="cloth">
      <canvas
        key={@hues}
        width="240"
        height="240"
        role="img"
        aria-label="{garment.label}: {@hues.map(hue => hue.name).join(", ")}"
        on.mount={paint_garment(element, garment, @hues)}
      ></canvas>
      <span class="name">{garment.label}</span>
    </div>
    <div class="marks">
      <MarkButton garment={garment} mark={:cleared} word="Clean"/>
      <MarkButton garment={garment} mark={:suspected} word="Ran"/>
    </div>
  </li>
}

view MarkButton(garment: Garment, mark: Mark, word: Str) {
  <button
    class="plain mark-{mark.name}"
    aria-label="{garment.label}: {word}"
    aria-pressed={play.game.mark_on(garment) == mark}
    on.click={play.toggle_mark(garment, mark)}
  >
    {word}
  </button>
}
