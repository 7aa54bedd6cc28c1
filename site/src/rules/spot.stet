// Places in the enclosure. They're measured in grains, from its top left corner.
import json { Json }
import vectors { Vec2 }

pub const width = 1280
pub const height = 800
pub const millimeters_per_grain = 4

pub type Across = Int where 0 <= it < width
pub type Down = Int where 0 <= it < height

// A Spot is always inside the walls, so nothing that has one can get out.
pub data Spot { x: Across, y: Down }
pub Spot is Json

pub fn Spot.nearest(x: Int, y: Int) -> Spot {
  Spot { x: x.clamp(0, width - 1), y: y.clamp(0, height - 1) }
}

pub fn Spot.distance_squared(self, other: Spot) -> Int {
  (@x - other.x) * (@x - other.x) + (@y - other.y) * (@y - other.y)
}

pub fn Spot.is_within(self, reach: Int, other: Spot) -> Bool {
  @distance_squared(other) < reach * reach
}

// A rectangle, which leaves out its right and bottom edges.
pub data Area { left: Int, top: Int, right: Int, bottom: Int }

pub fn Area.has(self, x: Int, y: Int) -> Bool { @left <= x < @right and @top <= y < @bottom }

pub fn Area.joined(self, other: Area) -> Area {
  Area {
    left: min(@left, other.left),
    top: min(@top, other.top),
    right: max(@right, other.right),
    bottom: max(@bottom, other.bottom),
  }
}

// Places all over the enclosure, `gap` apart and at least that far from the walls.
pub fn grid(gap: Int) -> List<Spot> {
  require gap > 0

  var spots = List<Spot>()
  for row in 1..height / gap {
    for column in 1..width / gap { spots.push(Spot.nearest(column * gap, row * gap)) }
  }

  spots
}

// A place or a direction that's still being worked out, and so needn't be on a grain.
pub type Point = Vec2<F64>

pub fn point(x: F64, y: F64) -> Point { Vec2 { x, y } }

pub fn Spot.point(self) -> Point { point(F64(@x), F64(@y)) }

pub fn Spot.at(place: Point) -> Spot {
  Spot.nearest(place.x.round().to_int_clamped(), place.y.round().to_int_clamped())
}

pub fn Spot.distance(self, other: Spot) -> Int { @distance_squared(other).isqrt() }

pub fn direction(angle: F64) -> Point { point(angle.cos(), angle.sin()) }

pub fn angle_of(way: Point) -> F64 { way.y.atan2(way.x) }
