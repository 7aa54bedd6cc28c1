// The shape that one touch of the snake or the rake leaves. Heights are in hundredths of a grain.
import math { tau }
import ./spot { Across, Area, Down, Spot }

const tine_spacing = 12.0

// The share of a groove's radius that's hollow. The rest is the sand that was pushed aside.
const hollow_share = 0.6

pub type Texture = smooth | churned | combed | pitted
pub type Radius = Int where 1 <= it <= 64

pub data Mark { from: Spot, to: Spot, radius: Radius, depth: Int, texture: Texture = :smooth }

pub fn Mark.area(self) -> Area {
  Area {
    left: min(@from.x, @to.x) - @radius,
    top: min(@from.y, @to.y) - @radius,
    right: max(@from.x, @to.x) + @radius,
    bottom: max(@from.y, @to.y) + @radius,
  }
}

// A mark is round in front and square behind, so that a chain of them makes one clean groove.
pub fn Mark.covers(self, x: Across, y: Down) -> Bool {
  @area().has(x, y) and @progress(x, y) >= 0 and @distance_squared(x, y) < @radius * @radius
}

// How far along the mark a grain lies, times the mark's length.
fn Mark.progress(self, x: Across, y: Down) -> Int {
  (x - @from.x) * (@to.x - @from.x) + (y - @from.y) * (@to.y - @from.y)
}

fn Mark.distance_squared(self, x: Across, y: Down) -> Int {
  length_squared = @from.distance_squared(@to)
  if length_squared == 0 or @progress(x, y) >= length_squared {
    return (x - @to.x) * (x - @to.x) + (y - @to.y) * (y - @to.y)
  }

  aside = (x - @from.x) * (@to.y - @from.y) - (y - @from.y) * (@to.x - @from.x)
  aside * aside / length_squared
}

// The height at which the mark leaves a grain that it covers, whatever was there before.
pub fn Mark.height_at(self, x: Across, y: Down) -> Int {
  distance = F64(@distance_squared(x, y)).sqrt()
  share = distance / F64(@radius)
  shape = match @texture {
    :smooth => groove(share)
    :churned => groove(share) + clods(F64(x), F64(y)) * (1.0 - share * share)
    :combed => -(distance * tau / tine_spacing).cos()
    :pitted => groove(share) * pits(F64(x), F64(y))
  }

  (shape * F64(@depth)).round().to_int_clamped(-9999, 9999)
}

fn groove(share: F64) -> F64 {
  if share < hollow_share { return share * share / (hollow_share * hollow_share) - 1.0 }
  across_ridge = (share - hollow_share) / (1.0 - hollow_share)
  1.4 * across_ridge * (1.0 - across_ridge)
}

fn clods(x: F64, y: F64) -> F64 {
  0.25 * (x * 0.61 + 2.0 * (y * 0.23).sin()).sin() * (y * 0.53 + 2.0 * (x * 0.19).sin()).sin()
}

// Rows of pits that run three ways, so that a groove is broken up whichever way it goes.
fn pits(x: F64, y: F64) -> F64 {
  waves = (0.56 * x).cos() + (0.28 * x + 0.485 * y).cos() + (0.28 * x - 0.485 * y).cos()
  (0.55 + 0.5 * waves).clamp(0.1, 1.0)
}
