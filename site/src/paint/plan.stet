// What the keeper sees while arranging things: how far warmth and cover reach.
import browser
import ../rules/habitat { den_cover, is_shaded, stone_reach }
import ../rules/layout { Layout, Thing, den }
import ../rules/spot { Spot }
import ./shapes { Pen, circle, halo, outline }

pub fn draw_reaches(pen: Pen, layout: Layout) {
  cover(pen, den, den_cover)
  for thing in layout.things {
    if thing.kind.cover > 0 { cover(pen, thing.spot, thing.kind.cover) }
    if thing.kind == :stone {
      glow = if is_shaded(layout, thing) { 0.12 } else { 0.42 }
      halo(
        pen,
        thing.spot.point(),
        70.0,
        F64(stone_reach),
        "rgb(255 84 20 / {glow})",
        "rgb(255 84 20 / 0)",
      )
    }
  }
}

fn cover(pen: Pen, place: Spot, reach: Int) {
  halo(
    pen,
    place.point(),
    F64(reach - 50),
    F64(reach + 50),
    "rgb(50 110 80 / 0.26)",
    "rgb(50 110 80 / 0)",
  )
  circle(pen, place.point(), F64(reach))
  pen.set_line_dash([2.0, 9.0])
  outline(pen, 2.5, "rgb(40 85 60 / 0.6)")
  pen.set_line_dash(List<F64>())
}

pub fn draw_selection(pen: Pen, thing: Thing) {
  circle(pen, thing.spot.point(), F64(thing.kind.radius) + 14.0)
  outline(pen, 3.5, "#fffaf0")
}

pub fn draw_tags(pen: Pen, layout: Layout) {
  for thing in layout.things {
    if thing.kind == :stone and is_shaded(layout, thing) { tag(pen, thing.spot, "shaded") }
    if thing.kind == :dish and thing.water == 0 { tag(pen, thing.spot, "dry") }
  }
}

fn tag(pen: Pen, place: Spot, word: Str) {
  pen.font = "italic 24px Georgia, serif"
  pen.text_align = :center
  pen.text_baseline = :middle
  half = spot.point(pen.measure_text(word).width / 2.0 - 4.0, 0.0)
  shapes.line(pen, [place.point() - half, place.point() + half], 32.0, "rgb(33 24 21 / 0.8)")
  pen.fill_style = "#fff3de"
  pen.fill_text(word, place.x, place.y)
}
