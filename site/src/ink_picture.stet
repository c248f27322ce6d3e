// Paints the dyes and the solvent on one lane. The pen measures in centimeters from the dab.
import browser
import math { tau }
import ./colors { Color, color_of, mix, murky_pink, pencil, tint_of }
import ./dyes { Hue }
import ./layout { Point, foot, reach }
import ./motion { Motion, between, fraction }
import ./scene { Lane, Scene }
import ./sheets { Spot }

// The solvent stops a little past the farthest that any dye goes.
const last_front = 10.8

pub fn paint_ink(pen: CanvasRenderingContext2D, scene: Scene, lane: Lane) {
  lifted = if scene.runs.is_empty() {
    0.0
  } else {
    fraction(carried(scene.motion_of(0)), 0.0, 0.15)
  }

  pen.global_composite_operation = :multiply
  paint_blob(pen, dab_color(lane), between(1.0, 0.1, lifted), Point { x: 0.0, y: 0.0 }, 0.55, 0.55)
  if scene.runs.is_empty() { return }
  for spot in lane.spots { paint_spot(pen, scene, spot, lifted) }
  for spot in scene.tracing { paint_ring(pen, scene, spot) }
  if scene.picked is some(spot) and lane.spots.has(spot) { paint_pick(pen, scene, spot) }
}

fn dab_color(lane: Lane) -> Color {
  if lane.sample == :stain { murky_pink } else { mix(lane.hues.map(hue => color_of(hue))) }
}

fn front(motion: Motion) -> F64 { between(-foot, last_front, motion.crept) }

// The part of its distance that every dye has gone. None moves until the solvent reaches it.
fn carried(motion: Motion) -> F64 { fraction(front(motion), 0.0, last_front) }

fn paint_spot(pen: CanvasRenderingContext2D, scene: Scene, spot: Spot, opacity: F64) {
  color = color_of(spot.hue)
  up = F64(spot.distances[0]) * carried(scene.motion_of(0))
  left = if scene.is_turned() { F64(spot.distances[1]) * carried(scene.motion) } else { 0.0 }
  center = spot_center(scene, spot.hue, up, left)
  (full_width, height) = spot_size(scene)
  width = between(0.5, full_width, carried(scene.motion_of(0)))

  // A faint tail follows the spot, and mostly fades as the paper dries.
  faint = opacity * between(0.2, 0.09, scene.motion.dried)
  if scene.is_turned() {
    tail = left / 2.0 + 0.01
    paint_blob(pen, color, faint, Point { ..center, x: center.x + tail * 0.8 }, tail, height * 0.7)
  } else {
    tail = min(up, 1.6) / 2.0 + 0.01
    paint_blob(pen, color, faint, Point { ..center, y: center.y + tail * 0.7 }, width * 0.9, tail)
  }

  paint_blob(pen, color, opacity * 0.9, center, width, height)
}

// Once the paper is dry, every lane gets a dashed ring wherever the stain has a spot.
fn paint_ring(pen: CanvasRenderingContext2D, scene: Scene, spot: Spot) {
  ink = mix([color_of(spot.hue), color_of(spot.hue), pencil])
  pen.stroke_style = ink.css(opacity: scene.motion.dried)
  pen.line_width = between(0.045, 0.08, scene.turned())
  pen.set_line_dash([0.18, 0.13])
  circle(pen, scene, spot, 0.04)
}

fn paint_pick(pen: CanvasRenderingContext2D, scene: Scene, spot: Spot) {
  pen.stroke_style = pencil.css()
  pen.line_width = between(0.08, 0.14, scene.turned())
  pen.set_line_dash(List<F64>())
  circle(pen, scene, spot, 0.16)
}

fn circle(pen: CanvasRenderingContext2D, scene: Scene, spot: Spot, gap: F64) {
  (up, left) = scene.place_of(spot)
  (width, height) = spot_size(scene)
  pen.begin_path()
  pen.ellipse(-left, -up, width + gap, height + gap, 0, 0, tau)
  pen.stroke()
}

// Half of a spot's width and height. It's an oval on a pleat, and a circle on a square.
fn spot_size(scene: Scene) -> (F64, F64) {
  turned = scene.turned()
  (between(scene.layout.lane_width * 0.24, 0.6, turned), between(0.46, 0.6, turned))
}

fn spot_center(scene: Scene, hue: Hue, up: F64, left: F64) -> Point {
  Point { x: scene.sidestep(hue) - left, y: -up }
}

// A soft, slightly uneven oval, as ink makes in wet paper.
fn paint_blob(
  pen: CanvasRenderingContext2D,
  color: Color,
  opacity: F64,
  center: Point,
  across: F64,
  along: F64,
) {
  pen.save()
  pen.translate(center.x, center.y)
  pen.scale(across, along)
  ink = pen.create_radial_gradient(0, -0.2, 0, 0, 0, 1)
  ink.add_color_stop(0, color.css(opacity: opacity))
  ink.add_color_stop(0.6, color.css(opacity: opacity * 0.9))
  ink.add_color_stop(1, color.css(opacity: 0.0))
  pen.fill_style = ink
  pen.begin_path()
  pen.arc(0, 0, 1, 0, tau)
  pen.fill()
  pen.restore()
}

pub fn paint_solvents(pen: CanvasRenderingContext2D, scene: Scene, lane: Int) {
  for run, blend in scene.runs {
    pen.save()
    if run == 1 { pen.rotate(-tau / 4.0) }
    paint_tide(pen, tint_of(blend), scene.motion_of(run), F64(lane) * scene.layout.lane_width)
    pen.restore()
  }
}

// Paints the wet part of the paper, and the tide mark that it leaves. The ripples begin at `phase`,
// so that they carry on from one pleat into the next.
fn paint_tide(pen: CanvasRenderingContext2D, tint: Color, motion: Motion, phase: F64) {
  if motion.crept == 0.0 { return }
  height = front(motion)
  pen.begin_path()
  pen.move_to(-reach - 1.0, foot + 1.0)
  for step in -60..=60 {
    x = F64(step) * 0.2
    ripple = 0.07 * ((x + phase) * 1.3 + height).sin() + 0.035 * ((x + phase) * 4.1 - height).sin()
    pen.line_to(x, ripple - height)
  }

  pen.line_to(reach + 1.0, foot + 1.0)
  pen.fill_style = tint.css(opacity: between(0.28, 0.05, motion.dried))
  pen.fill()
  pen.stroke_style = tint.css(opacity: between(0.9, 0.55, motion.dried))
  pen.line_width = 0.06
  pen.stroke()
}
