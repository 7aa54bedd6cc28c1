import ./raking { Stroke, mark_between, marks_of }
import ./spot { Spot }

const across = Mark { from: Spot { x: 5, y: 20 }, to: Spot { x: 35, y: 20 }, radius: 5, depth: 300 }
const down = Mark { from: Spot { x: 20, y: 5 }, to: Spot { x: 20, y: 35 }, radius: 5, depth: 100 }

fn sand_with(marks: [Mark]) -> Sand {
  var sand = Sand(40, 40)
  _ = sand.show(marks)
  sand
}

test "a mark is a hollow with a ridge on each side, and leaves the rest level" {
  rows = sand_with([across]).rows
  expect rows[20][10] == -300
  expect rows[16][10] == 105 and rows[24][10] == 105
  expect rows[15][10] == 0 and rows[20][4] == 0
}

test "where two marks cross, the later one shows, even if it's shallower" {
  expect sand_with([across, down]).rows[20][20] == -100
  expect sand_with([down, across]).rows[20][20] == -300
}

test "only what has changed needs to be drawn again" {
  var sand = sand_with([across])
  expect sand.show([across]) is none
  expect sand.show([across, down]) == Area { left: 15, top: 0, right: 25, bottom: 40 }
  expect sand.show([across]) == Area { left: 15, top: 0, right: 25, bottom: 40 }
}

test "winding back and forth leaves the same sand" (ends: List<(u8, u8)>, stops: List<u8>) {
  marks = ends.map(((x, y)) => Mark { ..across, to: Spot.nearest(x % 50, y % 50) })
  var sand = Sand(40, 40)
  for stop in stops { _ = sand.show(marks[..Int(stop) % (marks.size + 1)]) }
  _ = sand.show(marks)
  expect sand.rows == sand_with(marks).rows
}

fn raked_all_over() -> List<Mark> {
  marks_of(List.filled_by(9, row => Stroke {
    spots: List.filled_by(64, i => Spot.nearest(20 * i, 40 + 90 * row)),
  }))
}

// This takes a few seconds, and would take minutes if the whole bed were pressed again each time.
test "undoing a pull of the rake is quick, however much else has been raked" {
  set_time_limit(1m)
  raked = raked_all_over()
  var sand = Sand(spot.width, spot.height)
  _ = sand.show(raked)
  before = copy sand.rows
  for _ in 0..600 {
    _ = sand.show(raked + [mark_between(Spot { x: 640, y: 400 }, Spot { x: 640, y: 440 })])
    _ = sand.show(raked)
  }

  expect sand.rows == before
}
