// Paints one lane's piece of paper. The pen measures in centimeters from the dab, so up is
// negative.
import browser
import ./colors { pencil, undyed }
import ./dyes { farthest_distance }
import ./ink_picture { paint_ink, paint_solvent }
import ./layout { Pose, foot, reach }
import ./scene { Scene }

pub fn paint_piece(pen: CanvasRenderingContext2D, scene: Scene, pose: Pose, lane: Int) {
  pen.save()
  dab = pose.point(0.0, 0.0)
  pen.translate(dab.x, dab.y)
  pen.scale(pose.scale, pose.scale)
  paint_paper(pen, pose)
  paint_solvent(pen, scene, pose, lane)
  if scene.lanes.get(lane) is some(used) { paint_ink(pen, scene, pose, used) }
  pen.restore()
}

fn paint_paper(pen: CanvasRenderingContext2D, pose: Pose) {
  left = pose.margin - pose.width
  pen.begin_path()
  pen.rect(left, -reach, pose.width, reach + foot)
  pen.clip()
  pen.fill_style = undyed.css()
  pen.fill()

  // Each lane is a pleat, which lies in the shadow of the one before it.
  crease = pen.create_linear_gradient(left, 0, left + 0.5, 0)
  crease.add_color_stop(0, pencil.css(opacity: 0.1))
  crease.add_color_stop(1, pencil.css(opacity: 0.0))
  pen.fill_style = crease
  pen.fill()

  hairline = 1.0 / pose.scale
  for distance in 0..=farthest_distance {
    pen.fill_style = pencil.css(opacity: if distance == 0 { 0.6 } else { 0.11 })
    pen.fill_rect(left, -F64(distance) - hairline / 2.0, pose.width, hairline)
  }

  pen.fill_style = pencil.css(opacity: 0.6)
  pen.fill_rect(-hairline / 2.0, -0.2, hairline, 0.4)
}
