// Nights that are hard to read. They're all unraked.
import json
import ../rules/game { Game }
import ../rules/habitat { Habitat, Moon, Sky }
import ../rules/layout { Kind, Layout, Thing }
import ../rules/night { Evening, Night }
import ../rules/shed { Shed }
import ../rules/spot { Across, Down, Spot }
import ../rules/vitals { Vitals }

// It has no dish, but is too cold and too hungry to go looking for water twice.
pub const thirsty_night =
  evening(:dark, [(:brush, 850, 270)], Vitals { thirst: 578, hunger: 1000 }, 884)

// It has no mouse, but hardly gets round to lying in wait.
pub const hungry_night = evening(
  :half,
  [(:shelter, 1110, 480), (:stone, 890, 650), (:brush, 530, 620), (:dish, 230, 190)],
  Vitals { thirst: 1000, hunger: 560 },
  719,
)

// It burrows twice, and later tracks all but wipe one burrow out.
pub const lost_burrow_night = evening(
  :dark,
  [(:brush, 680, 300), (:dish, 380, 470), (:stone, 1000, 340), (:shelter, 1030, 670)],
  Vitals { thirst: 441, hunger: 380 },
  375,
)

// One of two burrows is lost here too, but its three spirals all show.
pub const cold_lost_burrow_night =
  evening(:dark, [(:dish, 1130, 150), (:brush, 400, 660)], Vitals { thirst: 441, hunger: 380 }, 609)

// It's cold, thirsty and hungry, and all three show.
pub const wretched_night =
  evening(:dark, [(:brush, 450, 400), (:brush, 850, 270)], Vitals { thirst: 500, hunger: 750 }, 1)

// The last night of a shed, with everything put away. It's too cold and thirsty to scrape twice.
pub const bare_shed_night = Evening {
  habitat: Habitat { layout: Layout([]), sky: Sky { weather: :bitter, moon: :dark } },
  snake: Vitals { thirst: 700, shed: Shed { night: 4 } },
  seed: 7,
  edition: :third,
}

fn evening(moon: Moon, things: [(Kind, Across, Down)], snake: Vitals, seed: Int) -> Evening {
  layout = Layout(things.map(((kind, x, y)) => Thing(kind, Spot { x, y })))
  sky = Sky { weather: :cool, moon }
  Evening { habitat: Habitat { layout, sky }, snake, seed, edition: :second }
}

// A game whose only night is this one, and is still to be read.
pub fn morning_after(dusk: Evening, trust: Int = 0) -> Game {
  lived = Night.on_level_sand(dusk)
  things = lived.layout_at(lived.end())
  json.decode<Game>(json.fill(`{"evenings": [?], "layout": ?, "trust": ?}`, dusk, things, trust))
}
