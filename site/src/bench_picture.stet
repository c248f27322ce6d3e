// Paints the bench: the sheet, with its labels, its ruler and its trough of solvent.
import browser
import ./blends { Blend }
import ./cloth_picture { draw_garment, draw_stain }
import ./colors { Color, black, pencil, tint_of, undyed }
import ./layout { Point, Pose }
import ./lettering { axes, legend, ruler }
import ./motion { between, fraction }
import ./paper_picture { paint_piece }
import ./scene { Lane, Scene }
import ./sheets { lanes_on_a_sheet }

pub fn paint_bench(canvas: HTMLCanvasElement, scene: Scene) {
  pen = canvas.get_context("2d") else return
  pen.reset()
  zoom = F64(canvas.width) / scene.layout.width
  pen.scale(zoom, zoom)
  for lane in 0..lanes_on_a_sheet { paint_piece(pen, scene, lane) }

  // The labels fade out as the sheet starts to turn, and others fade in as it stops.
  pen.global_alpha = 1.0 - fraction(scene.turned(), 0.0, 0.1)
  if scene.turned() < 0.1 { paint_around_pleats(pen, scene) }
  pen.global_alpha = fraction(scene.turned(), 0.9, 0.1)
  if scene.turned() > 0.9 { paint_around_squares(pen, scene) }
}

fn paint_around_pleats(pen: CanvasRenderingContext2D, scene: Scene) {
  for i, lane in scene.lanes {
    pose = scene.layout.pleat(i)
    if scene.layout == :tall {
      paint_stacked_label(pen, pose, lane)
    } else {
      paint_label(pen, pose, lane)
    }
  }

  paint_trough(pen, scene)
  for label in ruler(scene.layout.pleat(0)) { write(pen, label.text, label.center, "13px", undyed) }
  if scene.lanes.is_empty() { paint_invitation(pen, scene.layout.pleat(2)) }
}

fn paint_around_squares(pen: CanvasRenderingContext2D, scene: Scene) {
  for i, lane in scene.lanes {
    paint_label(pen, scene.layout.square(i), lane)
    for label in axes(scene.layout.square(i)) {
      write(pen, label.text, label.center, "11px", pencil)
    }
  }

  paint_legend(pen, scene.layout.square(lanes_on_a_sheet), scene.runs)
}

fn paint_label(pen: CanvasRenderingContext2D, pose: Pose, lane: Lane) {
  name = lane.sample.label()
  write(pen, name, Point { x: pose.center.x + 15.0, y: pose.top() - 13.0 }, "bold 15px", undyed)
  x = pose.center.x - pen.measure_text(name).width / 2.0 - 2.0
  paint_icon(pen, lane, Point { x, y: pose.top() - 15.0 }, 26.0)
}

fn paint_stacked_label(pen: CanvasRenderingContext2D, pose: Pose, lane: Lane) {
  write(pen, lane.sample.label(), Point { x: pose.center.x, y: pose.top() - 9.0 }, "12px", undyed)
  paint_icon(pen, lane, Point { x: pose.center.x, y: pose.top() - 31.0 }, 28.0)
}

fn paint_icon(pen: CanvasRenderingContext2D, lane: Lane, center: Point, size: F64) {
  pen.save()
  pen.translate(center.x - size / 2.0, center.y - size / 2.0)
  pen.scale(size / 100.0, size / 100.0)
  match lane.sample {
    :stain => draw_stain(pen)
    :garment(garment) => draw_garment(pen, garment, lane.hues)
  }

  pen.restore()
}

// The solvent lies just under the paper, and rises to meet it during a run.
fn paint_trough(pen: CanvasRenderingContext2D, scene: Scene) {
  (first, last) = (scene.layout.pleat(0), scene.layout.pleat(lanes_on_a_sheet - 1))
  left = first.point(0.0, first.margin).x - 8.0
  width = last.point(0.0, -last.margin).x + 8.0 - left
  (rim, floor) = (first.bottom() - 26.0, first.bottom() + 28.0)
  risen = fraction(scene.motion_of(0).crept, 0.0, 0.06) - scene.motion_of(0).dried
  level = between(first.bottom() + 5.0, first.bottom() - 16.0, risen)
  blend = scene.runs.first() else scene.next_blend

  pen.fill_style = tint_of(blend).css(opacity: 0.85)
  pen.begin_path()
  pen.round_rect(left, level, width, floor - level, [0, 0, 10, 10])
  pen.fill()
  pen.begin_path()
  pen.round_rect(left, rim, width, floor - rim, [2, 2, 10, 10])
  pen.fill_style = "rgb(190 225 230 / 0.16)"
  pen.fill()
  pen.stroke_style = "rgb(170 205 210 / 0.8)"
  pen.line_width = 1.5
  pen.stroke()
  write(pen, blend.recipe(), Point { x: left + width / 2.0, y: floor - 11.0 }, "bold 13px", black)
}

fn paint_legend(pen: CanvasRenderingContext2D, place: Pose, runs: [Blend]) {
  for i, (heading, recipe) in legend(runs) {
    y = place.center.y - 44.0 + 56.0 * F64(i)
    write(pen, heading, Point { ..place.center, y }, "bold 15px", undyed)
    write(pen, recipe, Point { ..place.center, y: y + 21.0 }, "13px", undyed)
  }
}

fn paint_invitation(pen: CanvasRenderingContext2D, middle_lane: Pose) {
  for i, line in ["Pick things off the line", "to dab them here."] {
    write(pen, line, middle_lane.point(6.45 - F64(i), 0.0), "italic 21px", pencil)
  }
}

fn write(pen: CanvasRenderingContext2D, text: Str, center: Point, style: Str, color: Color) {
  pen.font = "{style} sans-serif"
  pen.text_align = :center
  pen.text_baseline = :middle
  pen.fill_style = color.css()
  pen.fill_text(text, center.x, center.y)
}
