// Paints the bench: the sheet, with its labels and its ruler.
import browser
import ./cloth_picture { draw_garment, draw_stain }
import ./colors { pencil, undyed }
import ./dyes { farthest_distance }
import ./layout { Layout, Point, Pose }
import ./paper_picture { paint_piece }
import ./scene { Lane, Scene }
import ./sheets { lanes_on_a_sheet }

pub fn paint_bench(canvas: HTMLCanvasElement, scene: Scene) {
  pen = canvas.get_context("2d") else return
  pen.reset()
  zoom = F64(canvas.width) / scene.layout.width
  pen.scale(zoom, zoom)
  pen.text_baseline = :middle
  for i in 0..lanes_on_a_sheet {
    pose = scene.layout.pose(i)
    paint_piece(pen, pose, scene.lanes.get(i))
    if scene.lanes.get(i) is some(lane) { paint_label(pen, scene.layout, pose, lane) }
  }

  paint_ruler(pen, scene.layout.pose(0))
  if scene.lanes.is_empty() { paint_invitation(pen, scene.layout.pose(2)) }
}

fn paint_label(pen: CanvasRenderingContext2D, layout: Layout, pose: Pose, lane: Lane) {
  name = lane.sample.label()
  pen.fill_style = undyed.css()
  pen.text_align = :center
  if layout == :tall {
    pen.font = "600 12px system-ui, sans-serif"
    pen.fill_text(name, pose.center.x, pose.top() - 10.0, 66)
    return paint_icon(pen, lane, Point { x: pose.center.x, y: pose.top() - 34.0 }, 32.0)
  }

  pen.font = "600 15px system-ui, sans-serif"
  pen.fill_text(name, pose.center.x + 16.0, pose.top() - 15.0)
  x = pose.center.x - pen.measure_text(name).width / 2.0 - 2.0
  paint_icon(pen, lane, Point { x, y: pose.top() - 17.0 }, 28.0)
}

fn paint_icon(pen: CanvasRenderingContext2D, lane: Lane, center: Point, size: F64) {
  pen.save()
  pen.translate(center.x - size / 2.0, center.y - size / 2.0)
  pen.scale(size / 100.0, size / 100.0)
  match lane.sample {
    :stain => draw_stain(pen)
    :garment(garment) => draw_garment(pen, garment, lane.hues)
  }

  pen.restore()
}

fn paint_ruler(pen: CanvasRenderingContext2D, first_lane: Pose) {
  pen.font = "13px system-ui, sans-serif"
  pen.text_align = :right
  pen.fill_style = undyed.css(opacity: 0.8)
  for distance in 0..=farthest_distance + 1 {
    edge = first_lane.point(F64(distance), first_lane.margin)
    pen.fill_text(
      if distance > farthest_distance { "cm" } else { "{distance}" },
      edge.x - 8.0,
      edge.y,
    )
  }
}

fn paint_invitation(pen: CanvasRenderingContext2D, middle_lane: Pose) {
  pen.font = "italic 22px Georgia, 'Liberation Serif', serif"
  pen.text_align = :center
  pen.fill_style = pencil.css(opacity: 0.8)
  for i, line in ["Pick things off the line", "to dab them here."] {
    place = middle_lane.point(6.45 - F64(i), 0.0)
    pen.fill_text(line, place.x, place.y)
  }
}
