// The hand rake, and the wide board that levels the rest of the sand at dusk.
import browser
import ../rules/mark { Mark }
import ../rules/spot { angle_of, height, point }
import ./shapes { Pen, line, shadow }

const wood = "#7b5433"
const worn_wood = "#b98b5a"

// Draws the rake at the end of the mark that it's making.
pub fn draw(pen: Pen, pull: Mark) {
  for (lift, color) in [(6, shadow), (0, wood)] {
    pen.save()
    pen.translate(pull.to.x + lift, pull.to.y + lift)
    pen.rotate(angle_of(pull.to.point() - pull.from.point()))
    for tine in -4..=4 {
      line(pen, [point(-12.0, 12.0 * F64(tine)), point(0.0, 12.0 * F64(tine))], 4.0, color)
    }

    line(pen, [point(0.0, -52.0), point(0.0, 52.0)], 11.0, color)
    line(pen, [point(0.0, 0.0), point(170.0, 0.0)], 8.0, color)
    pen.restore()
  }
}

pub fn draw_board(pen: Pen, x: F64) {
  for (offset, width, color) in [(10.0, 26.0, shadow), (0.0, 22.0, wood), (-5.0, 5.0, worn_wood)] {
    line(pen, [point(x + offset, 0.0), point(x + offset, F64(height))], width, color)
  }
}
