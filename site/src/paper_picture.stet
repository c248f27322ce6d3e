// Paints one lane's piece of paper. The pen measures in centimeters from the dab, so up is
// negative.
import browser
import ./colors { pencil, undyed }
import ./dyes { farthest_distance }
import ./ink_picture { paint_ink, paint_solvents }
import ./layout { Pose, foot, reach }
import ./motion { between }
import ./scene { Scene }

pub fn paint_piece(pen: CanvasRenderingContext2D, scene: Scene, lane: Int) {
  pose = scene.pose(lane)
  dab = pose.point(0.0, 0.0)
  pen.save()
  pen.translate(dab.x, dab.y)
  pen.rotate(pose.angle)
  pen.scale(pose.scale, pose.scale)

  // Unused paper fades into the background when the sheet is opened out.
  if lane >= scene.lanes.size { pen.global_alpha = between(1.0, 0.07, scene.turned()) }
  paint_paper(pen, pose, scene.turned())
  paint_solvents(pen, scene, lane)
  if scene.lanes.get(lane) is some(used) { paint_ink(pen, scene, used) }
  pen.restore()
}

// This also keeps all that's painted next inside the paper's edges.
fn paint_paper(pen: CanvasRenderingContext2D, pose: Pose, turned: F64) {
  left = pose.margin - pose.width
  pen.begin_path()
  pen.rect(left, -reach, pose.width, reach + foot)
  pen.clip()
  pen.fill_style = undyed.css()
  pen.fill()

  // Each lane is a pleat, which lies in the shadow of the one before it.
  crease = pen.create_linear_gradient(left, 0, left + 0.5, 0)
  crease.add_color_stop(0, pencil.css(opacity: 0.1 * (1.0 - turned)))
  crease.add_color_stop(1, pencil.css(opacity: 0.0))
  pen.fill_style = crease
  pen.fill()

  hairline = 1.0 / pose.scale
  for distance in 0..=farthest_distance {
    pen.fill_style = pencil.css(opacity: if distance == 0 { 0.6 } else { 0.11 })
    pen.fill_rect(left, -F64(distance) - hairline / 2.0, pose.width, hairline)
    pen.fill_rect(-F64(distance) - hairline / 2.0, foot, hairline, -(reach + foot) * turned)
  }

  pen.fill_style = pencil.css(opacity: 0.6)
  pen.fill_rect(-hairline / 2.0, -0.2, hairline, 0.4)
}
