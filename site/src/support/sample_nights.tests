// A fixed spread of nights, in enclosures from bare to crowded, with snakes from fed to starved.
import random { Rng }
import ../rules/edition { Edition, latest_edition }
import ../rules/habitat { Habitat, Moon, Sky, Weather }
import ../rules/layout { Kind, Layout, Thing, off_the_walls }
import ../rules/night { Evening, Night }
import ../rules/raking { Stroke }
import ../rules/shed { Shed }
import ../rules/spot { Spot }
import ../rules/vitals { Vitals }

const nights_per_sky = 24

// These nights' checksums were pinned before there was moss, and another kind would change every
// draw. `sample_sheds` adds the moss.
const kinds: List<Kind> = [:stone, :shelter, :brush, :dish, :mouse]

pub fn sample_nights(
  weather: Weather,
  moon: Moon,
  edition: Edition = latest_edition,
) -> List<Night> {
  var rng = random.new(10 * Int(weather) + Int(moon)), nights = List<Night>()
  for tries in 0..nights_per_sky {
    var things = Layout([])
    for _ in 0..tries {
      kind = kinds[rng.below(kinds.size)]
      _ = things.add(Thing(kind, off_the_walls(anywhere(edit rng))))
    }

    things.change_water(-i8(rng.below(4)))
    nights.push(Night.on_level_sand(Evening {
      habitat: Habitat { layout: things, sky: Sky { weather, moon } },
      raking: [Stroke { spots: [anywhere(edit rng), anywhere(edit rng), anywhere(edit rng)] }],
      snake: Vitals { thirst: rng.below(1001), hunger: rng.below(1001) },
      seed: rng.below(1_000_000_000),
      edition,
    }))
  }

  nights
}

// The same nights again, with a snake that's shedding, and with moss in most of them.
pub fn sample_sheds(weather: Weather, moon: Moon) -> List<Night> {
  var rng = random.new(100 + 10 * Int(weather) + Int(moon)), nights = List<Night>()
  for plain in sample_nights(weather, moon) {
    var dusk = copy plain.evening
    if rng.below(3) > 0 {
      _ = dusk.habitat.layout.add(Thing(:moss, off_the_walls(anywhere(edit rng))))
    }

    dusk.snake.hunger = 0
    night = 1 + rng.below(4)
    dusk.snake.shed = Shed { night, soaks: rng.below(night) }
    nights.push(Night.on_level_sand(dusk))
  }

  nights
}

fn anywhere(edit rng: Rng) -> Spot { Spot.nearest(rng.below(spot.width), rng.below(spot.height)) }
