// What the keeper is doing, which decides what the enclosure shows and what its controls do.
import ./keeper
import ./nightfall
import ./replay

pub type Activity = reading | tending | leaving | replaying

pub live now = of(nightfall.hour != :day, replay.watched is not none, keeper.has_read)

table of(is_night: Bool, is_replay_open: Bool, has_read: Bool) -> Activity {
  true | _    | _     => :leaving
  _    | true | _     => :replaying
  _    | _    | true  => :tending
  _    | _    | false => :reading
}
