// Pictures of the things in the enclosure. Each is painted once, about the origin, and then reused.
import browser
import math { tau }
import random { Rng }
import ../rules/layout { Kind, Thing, den, full_dish }
import ../rules/spot { Point, Spot, direction, point }
import ./shapes { Pen, blob, circle, disc, fill_sunlit, line, outline, oval, shadow, spare }

// A sprite is this many grains across, and has enough pixels to each for a close look.
const span = 280.0
const sharpness = 3.0
const origin = point(0.0, 0.0)

pub type Sprites { things: List<HTMLCanvasElement>, ledge: HTMLCanvasElement }

pub fn Sprites.new() -> Sprites {
  var rng = random.new(7), things = List<HTMLCanvasElement>()
  for kind in Kind.all {
    pen = blank()
    match kind {
      :stone => slab(pen, edit rng, 57.0, "#9a6a58", "#553733")
      :shelter => bark(pen, edit rng)
      :brush => brush(pen, edit rng)
      :dish => dish(pen)
      :mouse => mouse(pen)
      :moss => moss(pen)
    }

    things.push(pen.canvas)
  }

  Sprites { things, ledge: ledge(edit rng) }
}

pub fn Sprites.draw(self, pen: Pen, thing: Thing) {
  stamp(pen, @things[Int(thing.kind)], thing.spot)
  if thing.water > 0 { water(pen, thing) }
}

pub fn Sprites.draw_den(self, pen: Pen) { stamp(pen, @ledge, den) }

fn stamp(pen: Pen, sprite: HTMLCanvasElement, place: Spot) {
  pen.draw_image(sprite, F64(place.x) - span / 2.0, F64(place.y) - span / 2.0, span, span)
}

fn blank() -> Pen {
  side = (span * sharpness).to_int_clamped()
  pen = spare(side, side)
  pen.scale(sharpness, sharpness)
  pen.translate(span / 2.0, span / 2.0)
  pen
}

// Whatever is painted next stands this high above the sand.
fn raise(pen: Pen, height: F64) {
  pen.shadow_color = if height > 0.0 { shadow } else { "transparent" }
  pen.shadow_blur = height * sharpness
  pen.shadow_offset_x = height * sharpness
  pen.shadow_offset_y = height * sharpness
}

fn scatter(edit rng: Rng, radius: F64) -> Point {
  direction(rng.float() * tau) * radius * rng.float().sqrt()
}

fn slab(pen: Pen, edit rng: Rng, radius: F64, lit: Str, shaded: Str) {
  corners = List.filled_by(
    9,
    i => direction(tau * (F64(i) + 0.5 * rng.float()) / 9.0) * radius * (0.93 + 0.1 * rng.float()),
  )
  raise(pen, radius / 11.0)
  blob(pen, corners)
  fill_sunlit(pen, radius * 0.7, lit, "#33231f")
  raise(pen, 0.0)
  blob(pen, corners.map(it => it * 0.88 - point(2.0, 2.0)))
  fill_sunlit(pen, radius, lit, shaded)
  outline(pen, 0.8, "rgb(255 230 200 / 0.25)")
  pen.save()
  pen.clip()
  for fleck in 0..420 {
    color = if fleck % 2 == 0 { "rgb(255 235 210 / 0.13)" } else { "rgb(30 15 10 / 0.13)" }
    disc(pen, scatter(edit rng, radius), 0.3 + 1.3 * rng.float(), color)
  }

  for corner in rng.sample(corners, 3) {
    crack = [1.0, 0.7, 0.5, 0.3].map(it => corner * it + scatter(edit rng, 7.0))
    line(pen, crack, 0.7, "rgb(30 15 10 / 0.35)")
  }

  pen.restore()
}

fn ledge(edit rng: Rng) -> HTMLCanvasElement {
  pen = blank()
  for radius in [96.0, 70.0, 42.0] {
    slab(pen, edit rng, radius, "#c4a283", "#82634f")
    pen.translate(-19, -6)
  }

  pen.canvas
}

fn bark(pen: Pen, edit rng: Rng) {
  pen.rotate(-0.45)
  corners = [
    (-62.0, -36.0), (-20.0, -47.0), (30.0, -44.0), (63.0, -37.0), (54.0, -4.0), (64.0, 38.0),
    (12.0, 47.0), (-30.0, 43.0), (-64.0, 39.0), (-55.0, 3.0),
  ]
  raise(pen, 10.0)
  blob(pen, corners.map(((x, y)) => point(x, y)))
  arch = pen.create_linear_gradient(0, -47, 0, 47)
  for (share, color) in [(0.0, "#7a5a3e"), (0.3, "#a88660"), (1.0, "#3a281c")] {
    arch.add_color_stop(share, color)
  }

  pen.fill_style = arch
  pen.fill()
  raise(pen, 0.0)
  pen.clip()
  for _ in 0..70 {
    start = point(rng.float() * 150.0 - 100.0, rng.float() * 96.0 - 48.0)
    furrow = List.filled_by(7, i => start + point(9.0 * F64(i), 3.5 * rng.float()))
    line(pen, furrow.map(it => it + point(0.0, 1.3)), 1.0, "rgb(235 205 160 / 0.25)")
    line(pen, furrow, 0.5 + 1.8 * rng.float(), "rgb(35 20 12 / 0.55)")
  }
}

// A creosote bush, with its small leaves and yellow flowers.
fn brush(pen: Pen, edit rng: Rng) {
  pen.global_alpha = 0.8
  shapes.halo(pen, point(14.0, 14.0), 18.0, 60.0, shadow, "rgb(70 35 25 / 0)")
  pen.global_alpha = 1
  for layer, green in ["#3d4d2c", "#566a35", "#738746", "#97a75c"] {
    for branch in 0..13 {
      angle = tau * (F64(branch) + rng.float()) / 13.0
      tip = direction(angle) * (52.0 - 7.0 * F64(layer) - 12.0 * rng.float())
        - point(1.5, 1.5) * F64(layer)
      line(pen, [origin, tip * 0.5 + scatter(edit rng, 4.0), tip], 1.1, "#4a3626")
      for _ in 0..16 {
        place = tip * (0.35 + 0.65 * rng.float()) + scatter(edit rng, 7.0)
        oval(pen, place, 3.4, 1.5, angle + 2.0 * rng.float() - 1.0, green)
      }
    }
  }

  for _ in 0..16 { disc(pen, scatter(edit rng, 42.0), 1.7, "#f3d34f") }
}

fn dish(pen: Pen) {
  raise(pen, 4.0)
  circle(pen, origin, 39.0)
  fill_sunlit(pen, 39.0, "#e3966a", "#964c2f")
  raise(pen, 0.0)
  circle(pen, origin, 33.0)
  fill_sunlit(pen, 30.0, "#8f7a62", "#f6ead2")
}

fn water(pen: Pen, thing: Thing) {
  radius = 10.0 + 21.0 * F64(thing.water) / F64(full_dish)
  middle = thing.spot.point()
  shapes.halo(pen, middle, 0.0, radius, "#7cc0c4", "#3a818f")
  oval(
    pen,
    middle - point(0.42, 0.42) * radius,
    radius * 0.32,
    radius * 0.09,
    -0.8,
    "rgb(255 255 255 / 0.7)",
  )
}

fn mouse(pen: Pen) {
  pen.rotate(-0.5)
  tail = List.filled_by(9, i => point(-14.0 - 2.6 * F64(i), 5.0 * (F64(i) * 0.5).sin()))
  line(pen, tail, 1.6, "#c4867c")
  raise(pen, 2.5)
  oval(pen, point(-2.0, 0.0), 14.0, 9.0, 0.0, "#f1ece4")
  oval(pen, point(12.0, 0.0), 9.0, 5.5, 0.0, "#faf6f0")
  raise(pen, 0.0)
  for side in [-1.0, 1.0] { disc(pen, point(8.0, 6.0 * side), 3.4, "#dfa69f") }
  disc(pen, point(20.5, 0.0), 1.3, "#c4867c")
}

// A cushion of moss, on a patch of wet sand. It has its own random numbers, so that the ledge,
// which is painted after it, looks as it always has.
fn moss(pen: Pen) {
  var rng = random.new(8)
  shapes.halo(pen, point(2.0, 2.0), 28.0, 44.0, "rgb(70 50 30 / 0.5)", "rgb(70 50 30 / 0)")
  for tuft in 0..14 {
    // The tufts spiral inward, so that the middle ones stand on top.
    place = direction(2.4 * F64(tuft)) * 7.0 * F64(13 - tuft).sqrt()
    pen.save()
    pen.translate(place.x, place.y)
    circle(pen, origin, 11.0)
    fill_sunlit(pen, 9.0, "#4fa065", "#14472f")
    for fleck in 0..60 {
      color = if fleck % 2 == 0 { "rgb(170 230 150 / 0.5)" } else { "rgb(10 55 35 / 0.4)" }
      disc(pen, scatter(edit rng, 11.5), 0.5 + 0.6 * rng.float(), color)
    }

    pen.restore()
  }

  for _ in 0..12 { disc(pen, scatter(edit rng, 28.0), 1.2, "#e4fbff") }
}
