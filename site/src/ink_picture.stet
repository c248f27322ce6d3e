// Paints the dyes and the solvent on one lane. The pen measures in centimeters from the dab.
import browser
import math { tau }
import ./colors { Color, color_of, mix, murky_pink, tint_of }
import ./dyes { Hue }
import ./layout { Point, Pose, foot }
import ./motion { between, fraction }
import ./scene { Lane, Scene }
import ./sheets { Spot }

// The solvent stops a little past the farthest that any dye goes.
const last_front = 10.8

pub fn paint_ink(pen: CanvasRenderingContext2D, scene: Scene, pose: Pose, lane: Lane) {
  lifted = if scene.runs.is_empty() { 0.0 } else { fraction(carried(scene), 0.0, 0.15) }
  pen.global_composite_operation = :multiply
  paint_blob(pen, dab_color(lane), between(1.0, 0.1, lifted), Point { x: 0.0, y: 0.0 }, 0.55, 0.55)
  if scene.runs.is_empty() { return }
  for spot in lane.spots { paint_spot(pen, scene, pose, spot, lifted) }
}

fn dab_color(lane: Lane) -> Color {
  if lane.sample == :stain { murky_pink } else { mix(lane.hues.map(hue => color_of(hue))) }
}

fn front(scene: Scene) -> F64 { between(-foot, last_front, scene.motion.crept) }

// The part of its distance that every dye has gone. None moves until the solvent reaches it.
fn carried(scene: Scene) -> F64 { fraction(front(scene), 0.0, last_front) }

fn paint_spot(pen: CanvasRenderingContext2D, scene: Scene, pose: Pose, spot: Spot, opacity: F64) {
  color = color_of(spot.hue)
  up = F64(spot.distances[0]) * carried(scene)
  center = Point { x: sidestep(spot.hue) * pose.width, y: -up }
  width = between(0.5, pose.width * 0.24, carried(scene))

  // A faint tail follows the spot, and mostly fades as the paper dries.
  tail = min(up, 1.6) / 2.0 + 0.01
  tail_opacity = opacity * between(0.2, 0.09, scene.motion.dried)
  paint_blob(
    pen,
    color,
    tail_opacity,
    Point { ..center, y: center.y + tail * 0.7 },
    width * 0.9,
    tail,
  )
  paint_blob(pen, color, opacity * 0.9, center, width, 0.46)
}

// Each hue keeps to its own side of the lane, so that one never quite hides another.
table sidestep(hue: Hue) -> F64 {
  :pink   => -0.03
  :blue   => -0.09
  :yellow => 0.04
  :green  => 0.1
}

// A soft, slightly uneven oval, as ink makes in wet paper.
fn paint_blob(
  pen: CanvasRenderingContext2D,
  color: Color,
  opacity: F64,
  center: Point,
  across: F64,
  along: F64,
) {
  pen.save()
  pen.translate(center.x, center.y)
  pen.scale(across, along)
  ink = pen.create_radial_gradient(0, -0.2, 0, 0, 0, 1)
  ink.add_color_stop(0, color.css(opacity: opacity))
  ink.add_color_stop(0.6, color.css(opacity: opacity * 0.9))
  ink.add_color_stop(1, color.css(opacity: 0.0))
  pen.fill_style = ink
  pen.begin_path()
  pen.arc(0, 0, 1, 0, tau)
  pen.fill()
  pen.restore()
}

// Paints the wet part of the paper, and the tide mark that it leaves.
pub fn paint_solvent(pen: CanvasRenderingContext2D, scene: Scene, pose: Pose, lane: Int) {
  blend = scene.runs.last() else return
  tint = tint_of(blend)
  left = pose.margin - pose.width
  pen.begin_path()
  pen.move_to(left - 1.0, foot + 1.0)
  for step in -4..=44 {
    x = pose.width * F64(step) / 40.0

    // The ripple carries on from one lane into the next.
    along = x + F64(lane) * pose.width
    ripple = 0.07 * (along * 1.3 + front(scene)).sin() + 0.035 * (along * 4.1 - front(scene)).sin()
    pen.line_to(left + x, ripple - front(scene))
  }

  pen.line_to(pose.margin + 1.0, foot + 1.0)
  pen.fill_style = tint.css(opacity: between(0.28, 0.06, scene.motion.dried))
  pen.fill()
  pen.stroke_style = tint.css(opacity: between(0.9, 0.55, scene.motion.dried))
  pen.line_width = 0.06
  pen.stroke()
}
