import ./game { Game }
import ./good_care { care_well }
import ./motion { joint_at }
import ./night { Night }

test "a snake that's just leaving a pause is watched until its next one" {
  var played = Game()
  for seed in [1, 2, 3, 31] {
    played.write(none, "")
    care_well(edit played)
    _ = played.leave(seed)
  }

  steps = Night(played.last_evening()).steps
  expect played.was_glimpsed_last_night() and steps[fewest_steps].act.is_pause()
  for joint in 0..joint_count {
    expect not joint_at(steps, last_tick(steps), joint).is_lifted
  }
}
