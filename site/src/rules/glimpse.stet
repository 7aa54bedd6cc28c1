// How much of a night the keeper sees, when the snake comes out at dusk.
import ./motion { Steps, joint_at, joint_count, ticks_per_step }

const fewest_steps = 18

// A glimpse is the real start of the night, and ends at a pause once the snake has come a fair way.
pub fn last_tick(steps: Steps) -> Size {
  // The keeper may look for as long as they like, so the whole body is left lying in that pause.
  claim every joint in 0..joint_count {
    lying = joint_at(steps, result, joint)
    not lying.is_lifted and steps[lying.step].act.is_pause()
  }

  claim result >= fewest_steps * ticks_per_step

  // The tail lands two steps after the head, so the pause has to last for two more.
  for step in fewest_steps..steps.size - 2 {
    if stays(steps, step) and stays(steps, step + 1) { return step * ticks_per_step + joint_count }
  }

  panic("a night has several errands, and each ends in a pause")
}

fn stays(steps: Steps, step: Size) -> Bool {
  (now, next) = (steps[step], steps[step + 1])
  now.act.is_pause() and next.act.is_pause() and now.pose == next.pose
}
