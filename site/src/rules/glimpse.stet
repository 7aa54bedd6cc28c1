// How much of a night the keeper sees, when the snake comes out at dusk.
import ./motion { Steps, joint_count, ticks_per_step }

const fewest_steps = 18

// A glimpse is the real start of the night, and ends at a pause once the snake has come a fair way.
pub fn last_tick(steps: Steps) -> Size {
  extra_steps = steps[fewest_steps..].find_where(it => it.act.is_pause()) else 0
  (fewest_steps + extra_steps) * ticks_per_step + joint_count
}
