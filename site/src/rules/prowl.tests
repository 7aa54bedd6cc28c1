import ./habitat { Moon, Sky }
import ./layout { Layout, Thing }

const bark = Spot { x: 800, y: 500 }

fn passes_the_bark(snake: Vitals, moon: Moon = :dark) -> Bool {
  sky = Sky { weather: :mild, moon }
  habitat = Habitat { layout: Layout([Thing(:shelter, bark)]), sky }
  start = Stance { middle: spot.point(400.0, 200.0), axis: 0.0 }
  var prowl = Prowl { habitat, snake, stance: start, rng: random.new(1) }
  prowl.run(Errand { act: :lounge, spot: Spot { x: 1200, y: 200 } })
  prowl.steps.any(step => step.pose.any(it => it.is_within(100, bark)))
}

test "the body follows the route that was chosen" {
  expect passes_the_bark(Vitals {})
  expect not passes_the_bark(Vitals { heat: 2200 })
}

test "the night's own moon, or its fear, sends even a cold snake round by the cover" {
  expect passes_the_bark(Vitals { heat: 2200 }, moon: :full)
  expect passes_the_bark(Vitals { heat: 2200, fear: 600 })
}
