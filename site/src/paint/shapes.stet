// Small shapes that the other painters share.
import browser
import math { tau }
import ../rules/spot { Point }

pub type Pen = CanvasRenderingContext2D

pub const shadow = "rgb(70 35 25 / 0.45)"

pub fn circle(pen: Pen, middle: Point, radius: F64) {
  pen.begin_path()
  pen.arc(middle.x, middle.y, radius, 0, tau)
}

pub fn disc(pen: Pen, middle: Point, radius: F64, color: Str) {
  oval(pen, middle, radius, radius, 0.0, color)
}

pub fn oval(pen: Pen, middle: Point, long: F64, short: F64, angle: F64, color: Str) {
  pen.begin_path()
  pen.ellipse(middle.x, middle.y, long, short, angle, 0, tau)
  pen.fill_style = color
  pen.fill()
}

pub fn line(pen: Pen, points: [Point], width: F64, color: Str) {
  pen.begin_path()
  for point in points { pen.line_to(point.x, point.y) }
  outline(pen, width, color)
}

// Strokes the current path.
pub fn outline(pen: Pen, width: F64, color: Str) {
  pen.line_cap = :round
  pen.line_join = :round
  pen.line_width = width
  pen.stroke_style = color
  pen.stroke()
}

// Makes a closed path that rounds off these corners.
pub fn blob(pen: Pen, corners: [Point]) {
  pen.begin_path()
  for index, corner in corners {
    start = corner.mix(corners[(index - 1).floor_mod(corners.size)], 0.3)
    end = corner.mix(corners[(index + 1) % corners.size], 0.3)
    pen.line_to(start.x, start.y)
    pen.quadratic_curve_to(corner.x, corner.y, end.x, end.y)
  }

  pen.close_path()
}

// A disc that fades from one color at `inner` to another at `outer`.
pub fn halo(pen: Pen, middle: Point, inner: F64, outer: F64, from: Str, to: Str) {
  fade = pen.create_radial_gradient(middle.x, middle.y, inner, middle.x, middle.y, outer)
  fade.add_color_stop(0, from)
  fade.add_color_stop(1, to)
  pen.fill_style = fade
  circle(pen, middle, outer)
  pen.fill()
}

// Fills the current path, which is about `radius` round the origin, as the sun would light it.
pub fn fill_sunlit(pen: Pen, radius: F64, lit: Str, shaded: Str) {
  fade = pen.create_linear_gradient(-radius, -radius, radius, radius)
  fade.add_color_stop(0.1, lit)
  fade.add_color_stop(0.9, shaded)
  pen.fill_style = fade
  pen.fill()
}

// Paints a still picture, and again whenever a restart of the browser's graphics has wiped it.
pub fn keep_painted(canvas: HTMLCanvasElement, paint: fn(Pen)) {
  pen = canvas.get_context("2d") else return
  loop {
    paint(pen)
    _ = await canvas.next_contextrestored()
  }
}

// The pen of a canvas that isn't on the page.
pub fn spare(width: Int, height: Int) -> Pen {
  canvas = document.create_element("canvas")
  canvas.width = width
  canvas.height = height
  canvas.get_context("2d") else panic("a new canvas has a 2D context")
}
