// Nights on which the sand doesn't tell the whole truth. They're all cool, and unraked.
import ./habitat { Habitat, Moon, Sky }
import ./layout { Kind, Layout, Thing }
import ./night { Evening }
import ./spot { Across, Down, Spot }
import ./vitals { Vitals }

// It burrows twice, and later tracks all but wipe one burrow out.
pub const lost_burrow_night = evening(
  :dark,
  [(:brush, 680, 300), (:dish, 380, 470), (:stone, 1000, 340), (:shelter, 1030, 670)],
  Vitals { thirst: 441, hunger: 380 },
  375,
)

// One of two burrows is lost here too, but its three spirals all show.
pub const cold_lost_burrow_night =
  evening(:dark, [(:dish, 1130, 150), (:brush, 400, 660)], Vitals { thirst: 441, hunger: 380 }, 609)

fn evening(moon: Moon, things: [(Kind, Across, Down)], snake: Vitals, seed: Int) -> Evening {
  layout = Layout(things.map(((kind, x, y)) => Thing(kind, Spot { x, y })))
  sky = Sky { weather: :cool, moon }
  Evening { habitat: Habitat { layout, sky }, snake, seed, edition: :second }
}
