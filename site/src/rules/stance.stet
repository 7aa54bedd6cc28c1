// The shapes in which the snake lays its body down, as it travels and as it pauses.
import math { pi, tau }
import ./act { Act }
import ./motion { Pose, joint_count }
import ./spot { Point, Spot, angle_of, direction }

const joint_gap = 6.0
const sharpest_turn = 0.3

// A halting snake follows each full throw with a hitch of this length, and so keeps its usual pace.
const hitch_length = 18.0

// The longer the throw, the more the track slants toward the way that the snake is going.
pub table stride_length(gait: Act) -> F64 {
  :creep => 24.0
  :dash  => 68.0
  :halt  => 66.0
  else   => 42.0
}

table slant(gait: Act) -> F64 {
  :creep => 1.15
  :dash  => 0.74
  else   => 0.95
}

pub data Stance {
  middle: Point,
  // The angle from the head to the tail.
  axis: F64,
  // This is 1 or -1, for the flank that leads.
  side: F64 = 1.0,
  // The pause that the body is bent for, and how fully, from 0 to 1.
  posture: Act = :sleep,
  curl: F64 = 1.0,
  owes_hitch: Bool = false,
}

// The body's angle to its axis, where `along` is 0 at the head and 1 at the tail.
fn bend(posture: Act, along: F64) -> F64 {
  match posture {
    :bask => 3.7 * (0.5 - along)
    :lounge => 1.5 * (tau * along).cos()
    :drink => 0.8 * (1.5 * tau * along).sin()
    :feed => -3.4 * along * along * along
    :huddle | :burrow | :sleep => 7.5 - 11.5 * along.pow(0.62)
    :trench => 0.3 * (tau * along).cos()
    :search => 1.15 * (3.0 * (2.5 * tau * along).sin()).clamp(-1.0, 1.0)
    :ambush => tau * (0.5 - along)
    :scrape => 0.75 * (12.0 * (0.5 - along)).clamp(-1.0, 1.0)
    :soak => -0.25 + 5.3 * ((along - 0.35) / 0.47).clamp(0.0, 1.0)
    :slough => 0.95 * (tau * along + 0.9).sin()
    // The neck turns to face the way ahead, which puts a hook on each track.
    :creep | :glide | :dash | :halt | :shift => 2.3 * max(1.0 - along / 0.22, 0.0)
  }
}

pub fn Stance.pose(self) -> Pose {
  var joints = List<Point>(), reached = spot.point(0.0, 0.0), total = spot.point(0.0, 0.0)
  for joint in 0..joint_count {
    joints.push(reached)
    total += reached
    along = F64(joint) / F64(joint_count - 1)
    bent = bend(:glide, along) * (1.0 - @curl) + bend(@posture, along) * @curl
    reached += direction(@axis + @side * bent) * joint_gap
  }

  joints.map(joint => Spot.at(joint + @middle - total / F64(joint_count)))
}

// The shorter way round from one angle to another.
fn turn_between(from: F64, to: F64) -> F64 { (to - from + pi).floor_mod(tau) - pi }

// One throw toward a goal. The snake leads with whichever flank needs the smaller turn.
pub fn Stance.stride(self, goal: Point, gait: Act) -> Stance {
  heading = angle_of(goal - @middle)
  side = if turn_between(heading, @axis) < 0.0 { -1.0 } else { 1.0 }
  turn = turn_between(@axis, heading + side * slant(gait))
  if @curl == 1.0 {
    // A coil can swing round freely as it opens, and is thrown clear of its own hollow.
    return Stance {
      ..self,
      middle: @middle + direction(heading) * 56.0,
      axis: @axis + turn * 0.7,
      curl: 0.3,
    }
  }

  is_hitch = gait == :halt and @owes_hitch
  Stance {
    middle: @middle
      + direction(heading) * (if is_hitch { hitch_length } else { stride_length(gait) }),
    axis: @axis + turn.clamp(-sharpest_turn, sharpest_turn),
    side,
    curl: 0.0,
    owes_hitch: gait == :halt and not is_hitch,
  }
}

// The stance that's half way into a pause.
pub fn Stance.toward(self, pause: Stance) -> Stance {
  Stance {
    ..pause,
    middle: @middle.mix(pause.middle, 0.55),
    axis: @axis + turn_between(@axis, pause.axis) / 2.0,
    curl: 0.45,
  }
}
