// The light over the whole enclosure.
import browser
import ../rules/spot { height, width }
import ./shapes { Pen }

// The sun is off the top left corner, so the walls on those sides cast a shadow.
pub fn sunshine(pen: Pen) {
  pen.global_composite_operation = :multiply
  wash(pen, width, height, "white", "#ead9d6")
  pen.global_composite_operation = :source_over
  wash(pen, 26, 0, shapes.shadow, "rgb(70 35 25 / 0)")
  wash(pen, 0, 26, shapes.shadow, "rgb(70 35 25 / 0)")
}

// Tints everything, from one color at the top left corner to another at (x, y).
fn wash(pen: Pen, x: Int, y: Int, from: Str, to: Str) {
  fade = pen.create_linear_gradient(0, 0, x, y)
  fade.add_color_stop(0, from)
  fade.add_color_stop(1, to)
  pen.fill_style = fade
  pen.fill_rect(0, 0, if x == 0 { width } else { x }, if y == 0 { height } else { y })
}
