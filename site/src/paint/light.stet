// The light over the whole enclosure.
import browser
import vectors { Vec3 }
import ../rules/habitat { Moon }
import ../rules/spot { Point, height, width }
import ./shapes { Pen }

// The red, green and blue of a light, each from 0 to 255.
pub type Tint = Vec3<F64>

pub const noon = tint(255.0, 255.0, 255.0)
pub const sunset = tint(243.0, 212.0, 214.0)
pub const pitch_dark = tint(4.0, 5.0, 18.0)
const first_light = tint(165.0, 135.0, 190.0)

fn tint(red: F64, green: F64, blue: F64) -> Tint { Vec3 { x: red, y: green, z: blue } }

fn color(light: Tint) -> Text { "rgb({light.x} {light.y} {light.z})" }

pub fn moonlight(moon: Moon) -> Tint {
  match moon {
    :dark => tint(160.0, 188.0, 255.0)
    :half => tint(176.0, 206.0, 255.0)
    :full => tint(196.0, 226.0, 255.0)
  }
}

pub fn daybreak(progress: F64) -> Tint {
  pitch_dark.mix(first_light, progress).mix(first_light.mix(noon, progress), progress)
}

// The sun is off the top left corner, so the walls on those sides cast a shadow.
pub fn shine(pen: Pen, light: Tint) {
  pen.global_composite_operation = :multiply
  wash(pen, width, height, color(light), color(light.times(tint(0.92, 0.85, 0.84))))
  pen.global_composite_operation = :source_over
  wash(pen, 26, 0, shapes.shadow, "rgb(70 35 25 / 0)")
  wash(pen, 0, 26, shapes.shadow, "rgb(70 35 25 / 0)")
}

// Darkens all but a pool of light round the snake, by an amount from 0 to 1.
pub fn gloom(pen: Pen, pool: Point, amount: F64) {
  pen.global_composite_operation = :multiply
  fade = pen.create_radial_gradient(pool.x, pool.y, 60, pool.x, pool.y, 520)
  fade.add_color_stop(0, "rgb(255 255 255 / {amount})")
  fade.add_color_stop(0.3, "rgb(130 150 225 / {amount})")
  fade.add_color_stop(1, "rgb(72 92 180 / {amount})")
  pen.fill_style = fade
  pen.fill_rect(0, 0, width, height)
  pen.global_composite_operation = :source_over
}

// Tints everything, from one color at the top left corner to another at (x, y).
fn wash(pen: Pen, x: Int, y: Int, from: Str, to: Str) {
  fade = pen.create_linear_gradient(0, 0, x, y)
  fade.add_color_stop(0, from)
  fade.add_color_stop(1, to)
  pen.fill_style = fade
  pen.fill_rect(0, 0, if x == 0 { width } else { x }, if y == 0 { height } else { y })
}
