// A cast skin. A whole one is a pale, scaly sleeve with a face, and a tattered one is gray shreds.
import browser
import random { Rng }
import ../rules/motion { Pose }
import ../rules/shed { Condition }
import ../rules/spot { Point, point }
import ./shapes { Pen, blob, disc, outline, oval }
import ./snake { Link, girth, spine_of }

const paper = "#fffaee"
const seam = "#7d6548"

// The stretches of the spine, out of its hundred links, that a tattered skin's shreds lie along.
const shreds = [(0, 11), (19, 35), (43, 51), (59, 75), (83, 94)]

pub fn draw(pen: Pen, condition: Condition, pose: Pose) {
  spine = spine_of(pose.map(it => Link { place: it.point(), lift: 0.0 })).map(it => it.place)
  match condition {
    :whole => draw_whole(pen, spine)
    :tattered => draw_tattered(pen, spine)
  }
}

// A place across the skin, from -1 at one edge to 1 at the other. It lies flatter than the body
// did.
fn across(spine: [Point], index: Int, share: F64) -> Point {
  way = (spine[min(index + 1, spine.size - 1)] - spine[max(index - 1, 0)]).normalize_or_zero()
  spine[index] + way.perpendicular() * 1.3 * girth(F64(index) / F64(spine.size)) * share
}

fn lay(pen: Pen, corners: [Point], color: Str, edge: Str) {
  blob(pen, corners.map(it => it + point(1.8, 1.8)))
  pen.fill_style = shapes.shadow
  pen.fill()
  blob(pen, corners)
  pen.fill_style = color
  pen.fill()
  outline(pen, 0.9, edge)
}

fn draw_scales(pen: Pen, spine: [Point], from: Int, to: Int, color: Str) {
  pen.begin_path()
  for index in from..to - 4 by 3 {
    for side in [-0.85, 0.85] {
      (start, end) = (across(spine, index, side), across(spine, index + 4, -side))
      pen.move_to(start.x, start.y)
      pen.line_to(end.x, end.y)
    }
  }

  outline(pen, 0.45, color)
}

fn draw_whole(pen: Pen, spine: [Point]) {
  left = List.filled_by(spine.size, i => across(spine, i, -1.0))
  right = List.filled_by(spine.size, i => across(spine, i, 1.0))
  lay(pen, left + right.reversed(), paper, seam)
  draw_scales(pen, spine, 5, spine.size, "rgb(125 101 72 / 0.55)")

  // The face comes away too, with a clear cap for each eye.
  way = (spine[0] - spine[7]).normalize_or_zero()
  half: List<(F64, F64)> = [(-8.0, 4.0), (-4.0, 8.6), (4.0, 6.0), (10.0, 2.6)]
  head = half + half.reversed().map(((x, y)) => (x, -y))
  lay(pen, head.map(((x, y)) => spine[0] + way * x + way.perpendicular() * y), paper, seam)
  for side in [-3.6, 3.6] {
    disc(pen, spine[0] + way * 3.0 + way.perpendicular() * side, 1.8, "#cfe0e2")
    outline(pen, 0.6, seam)
  }
}

fn draw_tattered(pen: Pen, spine: [Point]) {
  var rng = random.new(3)
  for number, (from, to) in shreds {
    // Each shred is torn along both edges, and has slipped a little to one side.
    slip = if number % 2 == 0 { 0.35 } else { -0.35 }
    torn = torn_edge(spine, from, to, slip, -1.0, edit rng)
      + torn_edge(spine, from, to, slip, 1.0, edit rng).reversed()
    lay(pen, torn, "#ddd5c4", "#4d3927")
    draw_scales(pen, spine, from + 1, to, "rgb(77 57 39 / 0.45)")
    for flake in [2, 5] {
      place = across(spine, min(to + flake, spine.size - 1), 3.0 * rng.float() - 1.5)
      oval(pen, place, 2.2, 1.2, 3.0 * rng.float(), "#e6dcc8")
      outline(pen, 0.6, "#4d3927")
    }
  }
}

fn torn_edge(
  spine: [Point],
  from: Int,
  to: Int,
  slip: F64,
  side: F64,
  edit rng: Rng,
) -> List<Point> {
  var edge = List<Point>()
  for index in from..=to by 2 {
    reach = (if edge.size % 2 == 0 { 0.55 } else { 1.25 }) + 0.6 * rng.float()
    edge.push(across(spine, index, slip + side * reach))
  }

  edge
}
