// The dye book, which shows how far the chosen blend would carry each dye.
import ./dyes { Dye, farthest_distance }
import ./play

pub view DyeBook() {
  <section class="panel book" aria-label="Dye book">
    <h2>"Dye book"</h2>
    <p class="muted">"How far each dye climbs in " <strong>{play.blend.recipe()}</strong> "."</p>
    <ul>
      for dye in Dye.all {
        distance = dye.distance(play.blend)
        <li class="dye-{dye.hue.name}" class.candidate={play.candidates.has(dye)}>
          <span>{dye.label} <span class="sr-only">", {dye.hue.name},"</span></span>
          <span class="track">
            <span class="dot" style.left="{100 * distance / farthest_distance}%">{distance}</span>
          </span>
        </li>
      }
    </ul>
  </section>
}
