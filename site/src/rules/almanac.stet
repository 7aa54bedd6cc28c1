// How a game begins, and the sky on each night after that.
import ./habitat { Habitat, Moon, Sky, Weather }
import ./layout { Layout, Thing }
import ./night { Evening }
import ./spot { Spot }
import ./vitals { Vitals }

// The weather comes in spells, so that last night says something about tonight. The two cycles
// differ in length, so each kind of weather meets each moon.
const weathers: List<Weather> = [
  :cool, :cool, :cool, :mild, :hot, :hot, :hot, :mild, :cool, :bitter, :bitter, :bitter, :cool,
]

const moons: List<Moon> = [:dark, :dark, :half, :half, :full, :full, :half, :half]

pub fn sky(night: Size) -> Sky {
  Sky { weather: weathers[night % weathers.size], moon: moons[night % moons.size] }
}

// The last keeper left the only stone in the shade, so every game opens on the same cold night.
pub fn first_evening() -> Evening {
  layout = Layout([
    Thing(:brush, Spot { x: 450, y: 230 }),
    Thing(:shelter, Spot { x: 660, y: 570 }),
    Thing(:stone, Spot { x: 1030, y: 190 }),
    Thing(:brush, Spot { x: 930, y: 260 }),
    Thing(:dish, Spot { x: 900, y: 610 }),
  ])
  Evening {
    habitat: Habitat { layout, sky: sky(0) },
    snake: Vitals { thirst: 420, hunger: 200 },
    seed: 1,
  }
}
