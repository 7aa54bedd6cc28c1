// What a night feels like at each place. Temperatures are in hundredths of a degree Celsius.
import json { Json }
import ./layout { Layout, Thing, den }
import ./spot { Spot }

pub const den_cover = 180
pub const stone_reach = 220

// A stone that's this close to something tall misses the day's sun.
const shadow_length = 45

pub table Weather | label: Str | air: Int | evaporation: i8 {
  bitter          | "Bitter"   | 1600     | 1
  cool            | "Cool"     | 2000     | 1
  mild            | "Mild"     | 2400     | 1
  hot             | "Hot"      | 3100     | 2
}

pub table Moon | label: Str  | glare: u8 {
  dark         | "No moon"   | 40
  half         | "Half moon" | 62
  full         | "Full moon" | 95
}

pub Weather is Json
pub Moon is Json

pub data Sky { weather: Weather, moon: Moon }
pub Sky is Json

pub data Habitat { layout: Layout, sky: Sky }
pub Habitat is Json

pub type Exposure = Int where 0 <= it <= 100

// This is 0 well inside some cover's reach, 50 at its edge, and 100 on open ground.
pub fn exposure(layout: Layout, place: Spot) -> Exposure {
  var beyond = den.distance(place) - den_cover
  for thing in layout.things {
    if thing.kind.cover > 0 {
      beyond = min(beyond, thing.spot.distance(place) - thing.kind.cover)
    }
  }

  (beyond + 50).clamp(0, 100)
}

pub fn is_covered(layout: Layout, place: Spot) -> Bool { exposure(layout, place) <= 50 }

pub fn is_shaded(layout: Layout, stone: Thing) -> Bool {
  reach = stone.kind.radius + shadow_length
  layout.things.any(
    it => it.kind.cover > 0 and it.spot.is_within(it.kind.radius + reach, stone.spot)
  )
}

// Each sunlit stone warms the whole enclosure by a degree, and the sand beside it by nine more.
pub fn Habitat.temperature(self, place: Spot) -> Int {
  var air = @sky.weather.air, glow = 0
  for stone in @layout.things {
    if stone.kind != :stone { continue }
    charge = if is_shaded(@layout, stone) { 30 } else { 100 }
    nearness = (stone_reach - stone.spot.distance(place)).clamp(0, 120)
    air += charge
    glow = max(glow, 9 * charge * nearness / 120)
  }

  is_relieved = @sky.weather == :hot and @layout.things.any(it => cools(it, place))
  air + glow - (if is_relieved { 250 } else { 0 })
}

fn cools(thing: Thing, place: Spot) -> Bool {
  (thing.kind == :shelter or thing.water > 0)
    and thing.spot.is_within(thing.kind.radius + 80, place)
}
