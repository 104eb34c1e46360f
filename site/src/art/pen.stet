// Short ways to draw on a canvas.
import browser
import math { tau }

pub type Pen = CanvasRenderingContext2D

pub const ink = "#14293d"
pub const ivory = "#fffaf0"
pub const gold = "#ffcf4a"

pub data Point { x: F64 = 0.0, y: F64 = 0.0 }
pub Point is vector

pub fn Point.toward(self, to: Point, part: F64) -> Point { self + (to - self) * part }

// Draws with the origin moved to `at`, and then puts the pen back as it was.
pub fn placed(pen: Pen, at: Point, draw: fn(), scale: F64 = 1.0, angle: F64 = 0.0) {
  pen.save()
  pen.translate(at.x, at.y)
  pen.rotate(angle)
  pen.scale(scale, scale)
  draw()
  pen.restore()
}

// Draws something, and then its mirror image.
pub fn both_sides(pen: Pen, draw: fn()) {
  draw()
  pen.save()
  pen.scale(-1, 1)
  draw()
  pen.restore()
}

// `path` is written as in SVG.
pub fn fill(pen: Pen, path: Str, color: Str) {
  pen.fill_style = color
  pen.fill(Path2D(path))
}

pub fn stroke(pen: Pen, path: Str, color: Str, width: F64) {
  pen.stroke_style = color
  pen.line_width = width
  pen.line_cap = :round
  pen.line_join = :round
  pen.stroke(Path2D(path))
}

pub fn outlined(pen: Pen, path: Str, color: Str, width: F64 = 3.0) {
  fill(pen, path, color)
  stroke(pen, path, ink, width)
}

// Fills a path with a color that changes from top to bottom.
pub fn shade(pen: Pen, path: Str, top: (F64, Str), bottom: (F64, Str)) {
  gradient = pen.create_linear_gradient(0, top.0, 0, bottom.0)
  gradient.add_color_stop(0, top.1)
  gradient.add_color_stop(1, bottom.1)
  pen.fill_style = gradient
  pen.fill(Path2D(path))
}

pub fn disc(pen: Pen, x: F64, y: F64, radius: F64, color: Str) {
  pen.fill_style = color
  pen.begin_path()
  pen.arc(x, y, radius, 0, tau)
  pen.fill()
}

// Writes text that's centered on a point.
pub fn write(pen: Pen, text: Str, x: F64, y: F64, size: F64, color: Str) {
  pen.font = "800 {size}px ui-rounded, 'Trebuchet MS', system-ui, sans-serif"
  pen.text_align = :center
  pen.fill_style = color

  // Capitals are about 0.72 of the font's size tall.
  pen.fill_text(text, x, y + size * 0.36)
}

pub fn rounded_box(left: F64, top: F64, width: F64, height: F64, radius: F64) -> Text {
  (across, down, corner) = (width - 2.0 * radius, height - 2.0 * radius, "a{radius} {radius} 0 0 1")
  "M{left + radius} {top} h{across} {corner} {radius} {radius} v{down} {corner} {-radius} {radius}"
    + " h{-across} {corner} {-radius} {-radius} v{-down} {corner} {radius} {-radius} Z"
}
