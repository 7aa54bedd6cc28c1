// The keeper's hand lens.
import browser
import ../rules/spot { Spot, direction }
import ./shapes { Pen, circle, halo, line, outline }

const radius = 125.0
const power = 1.55

// The grain that's seen at a place, while the lens is held over `middle`.
pub fn seen_at(middle: Spot, place: Spot) -> Spot {
  offset = place.point() - middle.point()
  if offset.length() < radius { Spot.at(middle.point() + offset / power) } else { place }
}

pub fn draw(pen: Pen, place: Spot, draw_world: fn()) {
  middle = place.point()
  halo(
    pen,
    middle + spot.point(12.0, 16.0),
    radius - 10.0,
    radius + 30.0,
    shapes.shadow,
    "rgb(70 35 25 / 0)",
  )
  pen.save()
  circle(pen, middle, radius)
  pen.clip()
  pen.translate(middle.x * (1.0 - power), middle.y * (1.0 - power))
  pen.scale(power, power)
  draw_world()
  pen.restore()

  handle = direction(0.9)
  halo(pen, middle, radius * 0.7, radius, "rgb(255 255 255 / 0)", "rgb(255 255 255 / 0.18)")
  line(pen, [middle + handle * (radius + 8.0), middle + handle * (radius + 85.0)], 17.0, "#3b2519")
  line(pen, [middle + handle * (radius + 7.0), middle + handle * (radius + 14.0)], 18.0, "#a8803c")
  circle(pen, middle, radius)
  outline(pen, 9.0, "#6d4f22")
  outline(pen, 4.0, "#d9b466")
}
