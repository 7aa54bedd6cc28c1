// The things in the enclosure, and where they may go.
import json { Json }
import ./spot { Spot }

// The snake spends each day under a ledge, which can't be moved.
pub const den = Spot { x: 70, y: 400 }
pub const den_radius = 90

// Things stay this far from the walls, so that the snake has room to get round them.
pub const wall_gap = 90

pub const full_dish = 3

// `cover` is how far a thing's protection reaches, and `stock` is how many the keeper owns.
pub table Kind | label: Str     | radius: Int | cover: Int | stock: Int | is_hard: Bool {
  stone        | "Warm stone"   | 52          | 0          | 4          | true
  shelter      | "Bark shelter" | 62          | 195        | 2          | false
  brush        | "Brush"        | 48          | 160        | 4          | false
  dish         | "Water dish"   | 38          | 0          | 1          | true
  mouse        | "Mouse"        | 22          | 0          | 1          | false
  moss         | "Damp moss"    | 34          | 0          | 1          | false
}

pub Kind is Json

pub type Water = Int where 0 <= it <= full_dish

// `water` is how many nights a dish's water will last.
pub data Thing { kind: Kind, spot: Spot, water: Water = 0 }
pub Thing is Json

pub fn Thing.new(kind: Kind, spot: Spot) -> Thing {
  Thing { kind, spot, water: if kind == :dish { full_dish } else { 0 } }
}

fn Thing.is_in_bounds(self) -> Bool {
  wall_gap <= @spot.x <= spot.width - wall_gap
    and wall_gap <= @spot.y <= spot.height - wall_gap
    and not @spot.is_within(den_radius + @kind.radius, den)
}

pub fn off_the_walls(place: Spot) -> Spot {
  Spot {
    x: place.x.clamp(wall_gap, spot.width - wall_gap),
    y: place.y.clamp(wall_gap, spot.height - wall_gap),
  }
}

fn Thing.touches(self, other: Thing) -> Bool {
  @spot.is_within(@kind.radius + other.kind.radius, other.spot)
}

pub type Layout { pub readonly things: List<Thing> }
  // Nothing is against a wall, on the den or on top of anything else.
  claim every thing in @things { thing.is_in_bounds() }
  // allow(slow-guard): the keeper owns only thirteen things.
  claim every a in 0..@things.size {
    every b in 0..@things.size { a == b or not @things[a].touches(@things[b]) }
  }

pub Layout is Json

pub fn Layout.new(things: [Thing]) -> Layout {
  var layout = Layout { things: [] }
  for thing in things {
    if not layout.add(thing) { panic("the things don't fit together") }
  }

  layout
}

pub fn Layout.spare(self, kind: Kind) -> Int { kind.stock - @things.count(it => it.kind == kind) }

// Whether there's room for a thing. The one at `except` is out of the way, in the keeper's hand.
pub fn Layout.has_room(self, thing: Thing, except: Int = -1) -> Bool {
  claim result
    == (thing.is_in_bounds()
      and every index in 0..@things.size { index == except or not thing.touches(@things[index]) })

  for index, other in @things {
    if index != except and thing.touches(other) { return false }
  }

  thing.is_in_bounds()
}

pub fn Layout.add(edit self, thing: Thing) -> Bool {
  claim result == (old @spare(thing.kind) > 0 and old @has_room(thing))
  claim if result { @things == old @things + [thing] } else { identical(self, old self) }

  if @spare(thing.kind) <= 0 or not @has_room(thing) { return false }
  @things.push(thing)
  true
}

// A move to where there's no room changes nothing.
pub fn Layout.move(edit self, index: Int, to: Spot) {
  thing = @things.get(index) else return
  moved = Thing { ..thing, spot: to }
  if @has_room(moved, except: index) { @things[index] = moved }
}

pub fn Layout.remove(edit self, index: Int) {
  if 0 <= index < @things.size { _ = @things.remove(index) }
}

pub fn Layout.change_water(edit self, by: i8) {
  index = @find(:dish) else return
  @things[index].water = (@things[index].water + by).clamp(0, full_dish)
}

pub fn Layout.find(self, kind: Kind) -> Int? { @things.find_where(it => it.kind == kind) }

pub fn Layout.first(self, kind: Kind) -> Thing? { @things.first_where(it => it.kind == kind) }

pub fn Layout.index_at(self, place: Spot) -> Int? {
  @things.find_where(it => it.spot.is_within(it.kind.radius, place))
}

// This is kinder than `index_at` to a finger that just misses something small.
pub fn Layout.index_near(self, place: Spot) -> Int? {
  if @index_at(place) is some(index) { return index }
  @things.find_where(it => it.spot.is_within(56, place))
}

// Stone and pottery take no tracks.
pub fn Layout.is_sand(self, place: Spot) -> Bool {
  not @things.any(it => it.kind.is_hard and it.spot.is_within(it.kind.radius, place))
}

// The free place for a new thing that's nearest to the middle of the enclosure.
pub fn Layout.free_spot(self, kind: Kind) -> Spot? {
  middle = Spot { x: spot.width / 2, y: spot.height / 2 }
  spot.grid(40).filter(it => @has_room(Thing(kind, it))).min_by(it => it.distance_squared(middle))
}
