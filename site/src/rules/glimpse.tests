import ./game { Game }
import ./habitat { Moon, Weather }
import ../support/games { pass_a_day }
import ../support/sample_nights { sample_nights, sample_sheds }

test "a snake that's just leaving a pause is watched until its next one" {
  var played = Game()
  for seed in [1, 2, 3, 31] { pass_a_day(edit played, seed) }

  steps = played.last_night().steps
  expect played.was_glimpsed_last_night() and steps[fewest_steps].act.is_pause()
  for joint in 0..joint_count {
    expect not joint_at(steps, last_tick(steps), joint).is_lifted
  }
}

test "any night has a glimpse, which ends in its first half" {
  set_time_limit(2m)
  (weather, moon) = (each(Weather.all), each(Moon.all))
  for lived in sample_nights(weather, moon) + sample_sheds(weather, moon) {
    expect lived.steps[joint_at(lived.steps, last_tick(lived.steps), 0).step].minute < 225
  }
}
