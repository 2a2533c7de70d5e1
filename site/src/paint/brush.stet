// The few strokes that everything is painted with.
import browser
import math { tau }
import ./geometry { Point }

pub type Pen = CanvasRenderingContext2D

pub fn oval(pen: Pen, at: Point, across: F64, down: F64, color: Str) {
  pen.fill_style = color
  pen.begin_path()
  pen.ellipse(at.x, at.y, across, down, 0, 0, tau)
  pen.fill()
}

// An oval that fades out at its edge. `rgb` is three numbers, as in "255 200 90".
pub fn haze(pen: Pen, at: Point, across: F64, down: F64, rgb: Str, opacity: F64) {
  pen.save()
  pen.translate(at.x, at.y)
  pen.scale(across, down)
  fade = pen.create_radial_gradient(0, 0, 0, 0, 0, 1)
  for (reach, strength) in [(0.3, 1.0), (0.7, 0.35), (1.0, 0.0)] {
    fade.add_color_stop(reach, "rgb({rgb} / {(opacity * strength).to_fixed(3)})")
  }

  pen.fill_style = fade
  pen.fill_rect(-1, -1, 2, 2)
  pen.restore()
}

fn trace_through(pen: Pen, points: [Point]) {
  pen.begin_path()
  for point in points { pen.line_to(point.x, point.y) }
}

pub fn polygon(pen: Pen, points: [Point], color: Str) {
  trace_through(pen, points)
  pen.fill_style = color
  pen.fill()
}

pub fn line(pen: Pen, points: [Point], thickness: F64, color: Str) {
  trace_through(pen, points)
  pen.line_cap = :round
  pen.line_join = :round
  pen.line_width = thickness
  pen.stroke_style = color
  pen.stroke()
}

pub fn outline(pen: Pen, points: [Point], thickness: F64, color: Str) {
  line(pen, points + points[..1], thickness, color)
}

// Fills a shape that's written as an SVG path.
pub fn shape(pen: Pen, path: Str, color: Str) {
  pen.fill_style = color
  pen.fill(Path2D(path))
}

// Paints something that's drawn around the origin, at this point and size.
pub fn placed(pen: Pen, at: Point, size: F64, paint: fn()) {
  pen.save()
  pen.translate(at.x, at.y)
  pen.scale(size, size)
  paint()
  pen.restore()
}
