// How the body moves from one pose to the next, and the prints that this leaves.
//
// A sidewinder lifts its head, throws it ahead and sets it down, and each joint does the same a
// moment after the one before it. So the body is never dragged, and is laid along each track in
// turn. `joint_at` is the only account of that. The replay draws it, and the prints come from it.
import ./act { Act }
import ./layout { Layout }
import ./mark { Mark }
import ./spot { Spot }
import ./vitals { Vitals }

pub const joint_count = 25
pub const ticks_per_step = 12
const ticks_in_air = 8
const ticks_on_ground = ticks_per_step - ticks_in_air

// The middle of the body is thrown at most 68 grains, and no joint is more than 72 from it. So
// even a dash that swung the body end for end would keep within this.
pub const longest_throw = 216

// The head is joint 0.
pub type JointNumber = Int where 0 <= it < joint_count
pub type Pose = List<Spot> where it.size == joint_count

// `minute` counts from dusk, and `snake` is how it felt by then.
pub data Step { pose: Pose, act: Act, minute: Int = 0, snake: Vitals = Vitals {} }

// Poses come from sines and cosines, which the prover can't follow. So each night's throws are
// checked as it's worked out, and the proofs start from there.
pub type Steps = List<Step>
  where it.size > 0 and every step in 1..it.size { is_one_throw(it[step - 1].pose, it[step].pose) }

fn is_one_throw(from: Pose, to: Pose) -> Bool {
  every joint in 0..joint_count { from[joint].is_within(longest_throw, to[joint]) }
}

// `step` is the one that the joint is lying in, or has just left.
pub data Joint { spot: Spot, is_lifted: Bool, step: Size }

pub fn Joint.lies_at(self, place: Spot) -> Bool { not @is_lifted and @spot == place }

pub fn joint_at(steps: Steps, tick: Size, joint: JointNumber) -> Joint {
  claim result.step < steps.size

  own_tick = max(tick - joint, 0)
  step = min(own_tick / ticks_per_step, steps.size - 1)
  from = steps[step].pose[joint]
  to = steps[min(step + 1, steps.size - 1)].pose[joint]
  flown = own_tick % ticks_per_step - ticks_on_ground
  if flown <= 0 or from == to { return Joint { spot: from, is_lifted: false, step } }

  x = from.x + (to.x - from.x) * flown / ticks_in_air
  y = from.y + (to.y - from.y) * flown / ticks_in_air
  Joint { spot: Spot.nearest(x, y), is_lifted: true, step }
}

// The tick at which the tail comes to rest.
pub fn last_tick(steps: Steps) -> Size { (steps.size - 1) * ticks_per_step + joint_count - 1 }

// The mark that one joint made by coming down.
pub data Print { mark: Mark, tick: Size, joint: JointNumber, step: Size }

// Both ends of the print are places where the body lay on the ground, at the print's tick.
pub spec fn is_real(print: Print, steps: Steps) -> Bool {
  own = joint_at(steps, print.tick, print.joint)
  ahead = joint_at(steps, print.tick, max(print.joint - 1, 0))
  own.lies_at(print.mark.to) and (own.lies_at(print.mark.from) or ahead.lies_at(print.mark.from))
}

pub spec fn is_in_order(prints: [Print]) -> Bool {
  every later in 0..prints.size {
    every earlier in 0..later { prints[earlier].tick <= prints[later].tick }
  }
}

spec fn lands_on_sand(steps: Steps, layout: Layout, tick: Size, joint: JointNumber) -> Bool {
  now = joint_at(steps, tick, joint)
  tick > 0
    and joint_at(steps, tick - 1, joint).is_lifted
    and not now.is_lifted
    and layout.is_sand(now.spot)
}

// The print was made by a landing on sand, and has the shape of what the snake was doing then.
spec fn tells_the_truth(print: Print, steps: Steps, layout: Layout) -> Bool {
  step = joint_at(steps, print.tick, print.joint).step
  (mark, act) = (print.mark, steps[step].act)
  lands_on_sand(steps, layout, print.tick, print.joint)
    and print.step == step
    and (mark.radius, mark.depth, mark.texture) == (act.radius, act.depth, act.texture)
}

pub fn prints_of(steps: Steps, layout: Layout) -> List<Print> {
  claim every print in result { is_real(print, steps) and print.tick <= last_tick(steps) }
  claim every print in result { tells_the_truth(print, steps, layout) }
  claim is_in_order(result)
  claim every tick in 1..=last_tick(steps) {
    every joint in 0..joint_count {
      if lands_on_sand(steps, layout, tick, joint) {
        any print in result { print.tick == tick and print.joint == joint }
      }
    }
  }

  var prints = List<Print>()
  for tick in 1..=last_tick(steps) {
    invariant is_in_order(prints) and every print in prints { print.tick < tick }

    prints += prints_at(steps, layout, tick)
  }

  prints
}

fn prints_at(steps: Steps, layout: Layout, tick: Size) -> List<Print> {
  require tick > 0
  claim every print in result { print.tick == tick and is_real(print, steps) }
  claim every print in result { tells_the_truth(print, steps, layout) }
  claim every joint in 0..joint_count {
    if lands_on_sand(steps, layout, tick, joint) {
      any print in result { print.joint == joint }
    }
  }

  var prints = List<Print>()
  for joint in 0..joint_count {
    if print_at(steps, layout, tick, joint) is some(print) { prints.push(print) }
  }

  prints
}

fn print_at(steps: Steps, layout: Layout, tick: Size, joint: JointNumber) -> Print? {
  require tick > 0
  claim (result is not none) == lands_on_sand(steps, layout, tick, joint)
  claim if result is some(print) { tells_the_truth(print, steps, layout) }
  claim if result is some(print) {
    print.tick == tick and print.joint == joint and is_real(print, steps)
  }

  own = joint_at(steps, tick, joint)
  if own.is_lifted or not joint_at(steps, tick - 1, joint).is_lifted { return none }
  if not layout.is_sand(own.spot) { return none }

  ahead = joint_at(steps, tick, max(joint - 1, 0))
  from = if ahead.is_lifted { own.spot } else { ahead.spot }
  act = steps[own.step].act
  mark = Mark { from, to: own.spot, radius: act.radius, depth: act.depth, texture: act.texture }
  Print { mark, tick, joint, step: own.step }
}

// A joint only moves through the air, so it can't get anywhere without coming down there.
pub proof fn the_body_never_slides(steps: Steps, tick: u32, joint: JointNumber) {
  spec before = joint_at(steps, tick, joint)
  spec after = joint_at(steps, Int(tick) + 1, joint)
  claim before.is_lifted or after.is_lifted or before.spot == after.spot
}

// No joint flies past a step. It comes down in each, within one throw of where it last lay, and
// unless it has stayed put or is on something hard, it leaves a print there.
pub proof fn the_trail_has_no_gap(steps: Steps, layout: Layout, step: Size, joint: JointNumber) {
  require 0 < step < steps.size

  spec (from, to) = (steps[step - 1].pose[joint], steps[step].pose[joint])
  spec landing = step * ticks_per_step + joint
  claim joint_at(steps, landing - ticks_per_step, joint).lies_at(from)
  claim joint_at(steps, landing, joint).lies_at(to) and from.is_within(longest_throw, to)
  claim if from != to and layout.is_sand(to) {
    any print in prints_of(steps, layout) { print.tick == landing and print.mark.to == to }
  }

  prove if from != to and layout.is_sand(to) { lands_on_sand(steps, layout, landing, joint) }
}

// Nor does a replay ever show a joint leap from one tick to the next.
pub proof fn the_body_never_jumps(steps: Steps, tick: u32, joint: JointNumber) {
  spec before = joint_at(steps, tick, joint).spot
  spec after = joint_at(steps, Int(tick) + 1, joint).spot
  claim (after.x - before.x).abs() <= 27 and (after.y - before.y).abs() <= 27

  // A throw is spread over eight ticks, and 27 is an eighth of the longest.
  spec own_tick = max(Int(tick) - joint, 0)
  spec step = min(own_tick / ticks_per_step, steps.size - 1)
  spec (from, to) = (steps[step].pose[joint], steps[min(step + 1, steps.size - 1)].pose[joint])
  a_throw_is_short_both_ways(from, to)
}

proof fn a_throw_is_short_both_ways(from: Spot, to: Spot) {
  require from.is_within(longest_throw, to)
  claim (to.x - from.x).abs() < longest_throw and (to.y - from.y).abs() < longest_throw
}
