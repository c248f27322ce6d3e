// Paints the bench: the sheet, with its labels, its ruler and its trough of solvent.
import browser
import ./cloth_picture { draw_garment, draw_stain }
import ./colors { pencil, tint_of, undyed }
import ./dyes { farthest_distance }
import ./layout { Layout, Point, Pose }
import ./motion { between, fraction }
import ./paper_picture { paint_piece }
import ./scene { Lane, Scene }
import ./sheets { lanes_on_a_sheet }

pub fn paint_bench(canvas: HTMLCanvasElement, scene: Scene) {
  pen = canvas.get_context("2d") else return
  pen.reset()
  zoom = F64(canvas.width) / scene.layout.width
  pen.scale(zoom, zoom)
  pen.text_baseline = :middle
  for i in 0..lanes_on_a_sheet {
    pose = scene.layout.pose(i)
    paint_piece(pen, scene, pose, i)
    if scene.lanes.get(i) is some(lane) { paint_label(pen, scene.layout, pose, lane) }
  }

  paint_trough(pen, scene)
  paint_ruler(pen, scene.layout.pose(0))
  if scene.lanes.is_empty() { paint_invitation(pen, scene.layout.pose(2)) }
}

fn paint_label(pen: CanvasRenderingContext2D, layout: Layout, pose: Pose, lane: Lane) {
  name = lane.sample.label()
  pen.fill_style = undyed.css()
  pen.text_align = :center
  if layout == :tall {
    pen.font = "600 12px sans-serif"
    pen.fill_text(name, pose.center.x, pose.top() - 10.0, 66)
    return paint_icon(pen, lane, Point { x: pose.center.x, y: pose.top() - 34.0 }, 32.0)
  }

  pen.font = "600 15px sans-serif"
  pen.fill_text(name, pose.center.x + 16.0, pose.top() - 15.0)
  x = pose.center.x - pen.measure_text(name).width / 2.0 - 2.0
  paint_icon(pen, lane, Point { x, y: pose.top() - 17.0 }, 28.0)
}

fn paint_icon(pen: CanvasRenderingContext2D, lane: Lane, center: Point, size: F64) {
  pen.save()
  pen.translate(center.x - size / 2.0, center.y - size / 2.0)
  pen.scale(size / 100.0, size / 100.0)
  match lane.sample {
    :stain => draw_stain(pen)
    :garment(garment) => draw_garment(pen, garment, lane.hues)
  }

  pen.restore()
}

// The solvent lies just under the paper, and rises to meet it during a run.
fn paint_trough(pen: CanvasRenderingContext2D, scene: Scene) {
  (first, last) = (scene.layout.pose(0), scene.layout.pose(lanes_on_a_sheet - 1))
  left = first.point(0.0, first.margin).x - 8.0
  width = last.point(0.0, -last.margin).x + 8.0 - left
  (rim, floor) = (first.bottom() - 26.0, first.bottom() + 28.0)
  risen = fraction(scene.motion.crept, 0.0, 0.06) - scene.motion.dried
  level = between(first.bottom() + 5.0, first.bottom() - 16.0, risen)
  blend = scene.runs.last() else scene.next_blend

  pen.fill_style = tint_of(blend).css(opacity: 0.85)
  pen.begin_path()
  pen.round_rect(left, level, width, floor - level, [0, 0, 10, 10])
  pen.fill()
  pen.begin_path()
  pen.round_rect(left, rim, width, floor - rim, [2, 2, 10, 10])
  pen.fill_style = "rgb(190 225 230 / 0.16)"
  pen.fill()
  pen.stroke_style = "rgb(170 205 210 / 0.8)"
  pen.line_width = 1.5
  pen.stroke()

  pen.font = "bold 13px sans-serif"
  pen.text_align = :center
  pen.fill_style = "#17151c"
  pen.fill_text(blend.recipe(), left + width / 2.0, floor - 11.0)
}

fn paint_ruler(pen: CanvasRenderingContext2D, first_lane: Pose) {
  pen.font = "13px sans-serif"
  pen.text_align = :right
  pen.fill_style = undyed.css(opacity: 0.8)
  for distance in 0..=farthest_distance + 1 {
    edge = first_lane.point(F64(distance), first_lane.margin)
    pen.fill_text(
      if distance > farthest_distance { "cm" } else { "{distance}" },
      edge.x - 8.0,
      edge.y,
    )
  }
}

fn paint_invitation(pen: CanvasRenderingContext2D, middle_lane: Pose) {
  pen.font = "italic 22px Georgia, 'Liberation Serif', serif"
  pen.text_align = :center
  pen.fill_style = pencil.css(opacity: 0.8)
  for i, line in ["Pick things off the line", "to dab them here."] {
    place = middle_lane.point(6.45 - F64(i), 0.0)
    pen.fill_text(line, place.x, place.y)
  }
}
