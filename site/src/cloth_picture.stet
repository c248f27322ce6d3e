// Paints the garments and the stained pillowcase.
import browser
import math { tau }
import ./colors { Color, color_of, murky_pink, pencil, undyed }
import ./dyes { Hue }
import ./garments { Garment }
import ./patterns { pattern_of, pillowcase }

pub fn paint_garment(canvas: HTMLCanvasElement, garment: Garment, hues: [Hue]) {
  if start(canvas) is some(pen) { draw_garment(pen, garment, hues) }
}

pub fn paint_stain(canvas: HTMLCanvasElement) {
  if start(canvas) is some(pen) { draw_stain(pen) }
}

// Draws in a square of 100 units, as `draw_stain` does too.
pub fn draw_garment(pen: CanvasRenderingContext2D, garment: Garment, hues: [Hue]) {
  pattern = pattern_of(garment)
  outline = Path2D(pattern.outline)
  pen.save()
  pen.clip(outline)
  for layer, path in [pattern.outline, pattern.motif, pattern.trim] {
    pen.fill_style = (hues.get(layer).map(hue => color_of(hue)) else undyed).css()
    pen.fill(Path2D(path))
  }

  shade(pen)
  pen.restore()
  sew(pen, outline, Path2D(pattern.seams))
}

pub fn draw_stain(pen: CanvasRenderingContext2D) {
  outline = Path2D(pillowcase)
  pen.save()
  pen.clip(outline)
  pen.fill_style = "#f3dcdf"
  pen.fill(outline)
  for (x, y, radius) in [
    (46, 46, 30), (66, 62, 22), (32, 68, 17), (62, 30, 15), (50, 54, 13), (24, 24, 5),
  ] {
    paint_blotch(pen, F64(x), F64(y), F64(radius))
  }

  shade(pen)
  pen.restore()
  sew(pen, outline, Path2D("M14 78Q50 74 86 78"))
}

// A blotch has a wavy edge, which dries darker than its middle.
fn paint_blotch(pen: CanvasRenderingContext2D, x: F64, y: F64, radius: F64) {
  pen.begin_path()
  for step in 0..48 {
    angle = tau * F64(step) / 48.0
    reach = radius * (1.0 + 0.1 * (angle * 3.0 + x).sin() + 0.06 * (angle * 7.0 + y).sin())
    pen.line_to(x + reach * angle.cos(), y + reach * angle.sin())
  }

  pen.close_path()
  pen.fill_style = murky_pink.css(opacity: 0.45)
  pen.fill()
  pen.stroke_style = murky_pink.css(opacity: 0.6)
  pen.line_width = 0.7
  pen.stroke()
}

// Wipes the canvas, and scales it to a pattern's units.
fn start(canvas: HTMLCanvasElement) -> CanvasRenderingContext2D? {
  pen = try canvas.get_context("2d")
  pen.reset()
  scale = F64(canvas.width) / 100.0
  pen.scale(scale, scale)
  pen
}

// Adds a weave, and a shadow down one side.
fn shade(pen: CanvasRenderingContext2D) {
  pen.fill_style = undyed.css(opacity: 0.1)
  for y in 0..100 by 2 { pen.fill_rect(0, y, 100, 0.7) }
  shadow = pen.create_linear_gradient(40, 20, 100, 60)
  shadow.add_color_stop(0, pencil.css(opacity: 0.0))
  shadow.add_color_stop(1, pencil.css(opacity: 0.22))
  pen.fill_style = shadow
  pen.fill_rect(0, 0, 100, 100)
}

fn sew(pen: CanvasRenderingContext2D, outline: Path2D, seams: Path2D) {
  pen.line_join = :round
  pen.line_cap = :round
  pen.stroke_style = pencil.css(opacity: 0.45)
  pen.line_width = 0.9
  pen.stroke(seams)
  pen.stroke_style = pencil.css()
  pen.line_width = 1.6
  pen.stroke(outline)
}
