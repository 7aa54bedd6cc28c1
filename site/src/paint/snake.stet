// The sidewinder itself, from its horns to its rattle.
import browser
import math { tau }
import ../rules/shed { Segments }
import ../rules/spot { Point, angle_of, point }
import ./shapes { Pen, blob, disc, line, outline, oval }

// A snake that's shedding is gray, and its pattern all but fades.
table Coat | skin: Str | flank: Str | edge: Str | blotch: Str | band: Str | horn: Str {
  bright   | "#f3e4c6" | "#c4a57c"  | "#6b4a32" | "#8f6540"   | "#33241b" | "#f8eed6"
  dull     | "#aaa9a2" | "#93928c"  | "#5f5e5b" | "#96948c"   | "#6c6b68" | "#b4b3ac"
}

// How far apart the segments are that shedding has added to the rattle.
const segment_gap = 3.4

// `lift` is 0 for a joint that's on the ground, and up to 1 for one in the air.
pub data Link { place: Point, lift: F64 }

// `tongue` is how far that's out, and `buried` how well the sand hides the body, both from 0 to 1.
pub data Snake {
  links: List<Link>,
  tongue: F64 = 0.0,
  buried: F64 = 0.0,
  is_dull: Bool = false,
  segments: Segments = 0,
}

pub fn Snake.middle(self) -> Point {
  var total = point(0.0, 0.0)
  for link in @links { total += link.place }
  total / F64(@links.size)
}

pub fn Snake.draw(self, pen: Pen) {
  spine = spine_of(@links)
  coat: Coat = if @is_dull { :dull } else { :bright }
  pen.global_alpha = 1.0 - 0.88 * @buried
  draw_shadow(pen, spine)
  draw_tube(pen, spine, 1.0, 0.0, coat.edge)
  draw_tube(pen, spine, 0.88, 0.0, coat.flank)
  draw_tube(pen, spine, 0.64, -0.7, coat.skin)
  draw_markings(pen, spine, coat)
  draw_rattle(pen, spine, @segments)
  draw_head(pen, spine[0].place, angle_of(spine[0].place - spine[7].place), @tongue, coat)
  pen.global_alpha = 1
}

// A smooth line through the joints, with four links to each.
pub fn spine_of(links: [Link]) -> List<Link> { rounded(rounded(relaxed(links))) }

// Eases the kinks where the body leaves the ground, by a grain or two.
fn relaxed(links: [Link]) -> List<Link> {
  List.filled_by(links.size, i => {
    between = links[max(i - 1, 0)].place.mix(links[min(i + 1, links.size - 1)].place, 0.5)
    Link { ..links[i], place: links[i].place.mix(between, 0.6) }
  })
}

// Cuts each corner off a chain, which doubles its links.
fn rounded(links: [Link]) -> List<Link> {
  var finer: List<Link> = [links[0]]
  for next in 1..links.size {
    (from, to) = (links[next - 1], links[next])
    for share in [0.25, 0.75] {
      finer.push(Link {
        place: from.place.mix(to.place, share),
        lift: from.lift + (to.lift - from.lift) * share,
      })
    }
  }

  finer + [links[links.size - 1]]
}

// Half the body's width, where `along` is 0 at the neck and 1 at the tip of the tail.
pub fn girth(along: F64) -> F64 {
  if along < 0.5 { 6.2 - 12.0 * (0.5 - along).powi(2) } else { 6.2 - 36.0 * (along - 0.5).powi(3) }
}

fn trace_body(pen: Pen, spine: [Link], scale: F64, shift: fn(Link) -> F64) {
  pen.begin_path()
  for index, link in spine {
    place = link.place + point(1.0, 1.0) * shift(link)
    pen.move_to(place.x, place.y)
    pen.arc(place.x, place.y, girth(F64(index) / F64(spine.size)) * scale, 0, tau)
  }
}

// The shadow falls further from the loops that are in the air.
fn draw_shadow(pen: Pen, spine: [Link]) {
  trace_body(pen, spine, 1.0, it => 1.6 + 5.0 * it.lift)
  pen.fill_style = shapes.shadow
  pen.fill()
}

fn draw_tube(pen: Pen, spine: [Link], scale: F64, shift: F64, color: Str) {
  trace_body(pen, spine, scale, _ => shift)
  pen.fill_style = color
  pen.fill()
}

fn draw_markings(pen: Pen, spine: [Link], coat: Coat) {
  for index in 8..spine.size - 8 by 4 {
    along = F64(index) / F64(spine.size)
    here = spine[index].place
    way = (spine[index + 1].place - spine[index - 1].place).normalize_or_zero()
    if along > 0.82 {
      oval(pen, here, 1.4, girth(along) * 0.95, angle_of(way), coat.band)
      continue
    }

    oval(pen, here, 1.7, girth(along) * 0.45, angle_of(way), coat.blotch)
    for side in [-0.68, 0.68] {
      disc(pen, spine[index + 2].place + way.perpendicular() * girth(along) * side, 0.7, coat.edge)
    }
  }
}

fn draw_rattle(pen: Pen, spine: [Link], added: Segments) {
  for back in [6, 4, 1] {
    draw_segment(pen, spine[spine.size - back].place, 1.9 + 0.1 * F64(back))
  }

  tip = spine[spine.size - 1].place
  way = (tip - spine[spine.size - 6].place).normalize_or_zero()
  for segment in 1..=added {
    draw_segment(pen, tip + way * segment_gap * F64(segment), 2.2)
  }
}

fn draw_segment(pen: Pen, place: Point, radius: F64) {
  disc(pen, place, radius, "#d6ab62")
  outline(pen, 0.5, Coat.bright.edge)
}

fn draw_head(pen: Pen, place: Point, angle: F64, tongue: F64, coat: Coat) {
  pen.save()
  pen.translate(place.x, place.y)
  pen.rotate(angle)
  for side in [-1.0, 1.0] {
    fork = [
      point(7.0, 0.0),
      point(7.0 + 7.0 * tongue, 0.0),
      point(7.0 + 10.5 * tongue, 2.0 * side * tongue),
    ]
    line(pen, fork, 0.7, "#3a1420")
  }

  half: List<Point> = [point(-8.0, 2.6), point(-4.5, 7.6), point(3.5, 5.2), point(9.5, 2.4)]
  blob(pen, half + half.reversed().map(it => point(it.x, -it.y)))
  pen.fill_style = coat.skin
  pen.fill()
  outline(pen, 0.7, coat.edge)
  for side in [-1.0, 1.0] {
    line(pen, [point(2.0, 4.3 * side), point(-4.0, 5.6 * side)], 1.4, coat.blotch)
    oval(pen, point(-3.0, 1.8 * side), 1.7, 0.8, -0.4 * side, coat.blotch)
    disc(pen, point(4.2, 3.7 * side), 1.35, "#d9a52f")
    oval(pen, point(4.2, 3.7 * side), 0.45, 1.2, 0.0, "#1c120c")

    // A horn stands over each eye.
    line(
      pen,
      [point(3.8, 2.0 * side), point(1.6, 5.0 * side), point(1.6, 2.2 * side)],
      0.9,
      coat.edge,
    )
    pen.fill_style = coat.horn
    pen.fill()
    if coat == :dull { draw_milky_eye(pen, point(4.4, 4.0 * side)) }
  }

  pen.restore()
}

// The cap over the eye swells and clouds, and is drawn large enough to show on a phone.
fn draw_milky_eye(pen: Pen, place: Point) {
  disc(pen, place, 2.2, "#d9f3ff")
  outline(pen, 0.5, "#6f9ab3")
}
