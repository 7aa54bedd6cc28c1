// How much of a night the keeper sees, when the snake comes out at dusk.
import ./motion { Steps, joint_at, joint_count, ticks_per_step }

const fewest_steps = 18

// A glimpse is the real start of the night, and ends at a pause once the snake has come a fair way.
pub fn last_tick(steps: Steps) -> Size {
  // The keeper may look for as long as they like, so the whole body is left lying in that pause.
  claim every joint in 0..joint_count {
    lying = joint_at(steps, result, joint)
    not lying.is_lifted and steps[lying.step].act.is_pause()
  }

  claim result >= fewest_steps * ticks_per_step

  extra_steps = steps[fewest_steps..].find_where(it => it.act.is_pause()) else 0
  (fewest_steps + extra_steps) * ticks_per_step + joint_count
}
