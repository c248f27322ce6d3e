// The bench, where the sheet at hand is shown on a canvas.
import browser
import widgets/tabs
import ./bench_picture { paint_bench }
import ./layout { Layout, Point }
import ./play
import ./scene { Scene, lanes_of, tracing_for }
import ./sheets { Sheet }
import ./verdict { dye_names }

// The canvas has this many pixels for each of the layout's units, to stay sharp on any screen.
const sharpness = 2.0

var shape = Layout.wide

task follow_window {
  loop {
    @shape = if Window.size().0 < 600 { :tall } else { :wide }
    await Window.wait_for(["resize"])
  }
}

live picture = Scene {
  layout: @shape,
  lanes: lanes_of(play.sheet, play.wash),
  runs: play.sheet.runs,
  motion: play.sheet_motion,
  next_blend: play.blend,
  // These are the notebook's sheets, and this one too, so that its own rings appear as it dries.
  tracing: tracing_for(play.sheet, play.dried_sheets + [play.sheet], play.wash),
  picked: play.picked_spot,
}

live lookup = match play.picked_spot {
  some(spot) => {
    verb = if play.candidates.size == 1 { "can only be" } else { "could be" }
    "The {spot.describe()} {verb} {dye_names(play.candidates, "or")}."
  }
  none if play.sheet.is_dry() or not play.sheet_motion.is_over() => ""
  none => "Pick a spot to see which dyes it could be."
}

fn pick_spot_at(event: PointerEvent) {
  zoom = @shape.width / event.width
  play.pick_spot(@picture.spot_near(Point { x: event.x * zoom, y: event.y * zoom }))
}

pub view Bench() {
  task paint {
    restart on @picture

    await next_draw()
    paint_bench(document.element("canvas#paper"), @picture)
  }

  <section id="bench" class="bench" aria-label="The bench">
    <tabs.Tabs
      id="sheets"
      aria-label="Sheets"
      items={List.filled_by(play.papers.size, index => index)}
      selected={play.sheet_index}
      on.select={play.pick_sheet(value)}
    >
      view label(index) {
        if index == play.proof_index {
          "The proof"
        } else {
          "Sheet {index + 1} " <small>{progress_of(play.game.sheets[index])}</small>
        }
      }
    </tabs.Tabs>
    <tabs.Panel id="sheets">
      <canvas
        id="paper"
        width={@shape.width * sharpness}
        height={@shape.height * sharpness}
        role="button"
        tabindex="0"
        aria-label={describe(@picture)}
        on.click={pick_spot_at(event)}
        on.keydown.enter={play.pick_spot(@picture.next_spot())}
        on.keydown.space.prevent={play.pick_spot(@picture.next_spot())}
      ></canvas>
      <p class="lookup" role="status">{@lookup}</p>
    </tabs.Panel>
  </section>
}

fn progress_of(sheet: Sheet) -> Text {
  if sheet.is_turned() { return "turned" }
  if not sheet.is_dry() { return "run" }
  if sheet.lanes.is_empty() { "blank" } else { sheet.lanes.size.with_noun("dab", "dabs") }
}

fn describe(scene: Scene) -> Text {
  if scene.lanes.is_empty() { return "A blank sheet." }
  if scene.runs.is_empty() {
    return "Dabs of {scene.lanes.map(lane => lane.sample.label()).join(", ")}."
  }

  if not scene.motion.is_over() { return "The solvent is creeping up the paper." }
  scene.lanes
    .map(lane => "{lane.sample.label()}: {lane.spots.map(spot => spot.describe()).join("; ")}.")
    .join(" ")
}
