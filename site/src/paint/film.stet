// A moment of a night, as a scene. The glimpse and the replays both come from here.
import math { tau }
import ../rules/motion { JointNumber, joint_at, joint_count }
import ../rules/night { Night }
import ./scene { Scene }
import ./snake { Link, Snake }

// `time` is in ticks, and may fall between two of them.
pub fn frame(lived: Night, time: F64, tongue: F64 = 0.0) -> Scene {
  tick = time.floor().to_int_clamped(0, lived.end())
  links = List.filled_by(joint_count, joint => link(lived, tick, time - time.floor(), joint))
  acts =
    List.filled_by(joint_count, joint => lived.steps[joint_at(lived.steps, tick, joint).step].act)
  buried = F64(acts.count(it => it == :burrow)) / F64(joint_count)
  Scene {
    marks: lived.sand_at(tick),
    layout: lived.layout_at(tick),
    snake: Snake {
      links,
      tongue,
      buried,
      is_dull: lived.is_dull_at(tick),
      segments: lived.segments_at(tick),
    },
    skin: lived.skin_at(tick),
  }
}

fn link(lived: Night, tick: Size, share: F64, joint: JointNumber) -> Link {
  (from, to) = (joint_at(lived.steps, tick, joint), joint_at(lived.steps, tick + 1, joint))
  lift = (if from.is_lifted { 1.0 - share } else { 0.0 }) + (if to.is_lifted { share } else { 0.0 })
  Link { place: from.spot.point().mix(to.spot.point(), share), lift }
}

// The tongue flicks twice, every two seconds or so.
pub fn tongue_at(seconds: F64) -> F64 {
  phase = seconds.floor_mod(2.2) * 10.0
  if phase < tau { phase.sin().abs() } else { 0.0 }
}
