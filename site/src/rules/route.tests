import ./habitat { Moon }
import ./layout { Thing }

const west = Spot { x: 400, y: 200 }
const east = Spot { x: 1200, y: 200 }
const bark = Spot { x: 800, y: 500 }

fn way(snake: Vitals, glare: u8) -> List<Spot> {
  choose(routes_between(Layout([Thing(:shelter, bark)]), west, east), snake, glare).stops
}

test "a route is measured along its legs" {
  [straight, round] = routes_between(Layout([Thing(:shelter, bark)]), west, east) else panic("two")
  expect straight.length == 800 and straight.exposed == 800

  // The bark covers the last 195 of one leg of 500, and the first 195 of the other.
  expect round.length == 1000 and 590 <= round.exposed <= 620
}

test "a comfortable snake goes round by the cover" {
  expect way(Vitals {}, Moon.dark.glare) == [bark, east]
}

test "a cold, parched or starving snake cuts across" {
  snake = each(Vitals { heat: 2200 }, Vitals { thirst: 1000 }, Vitals { hunger: 1000 })
  expect way(snake, Moon.dark.glare) == [east]
}

test "fear or a bright moon sends even a cold snake round" {
  expect way(Vitals { heat: 2200, fear: 600 }, Moon.dark.glare) == [bark, east]
  expect way(Vitals { heat: 2200 }, Moon.full.glare) == [bark, east]
}

// A small change here would turn only a rare saved night, so the pinned ones could miss it.
test "a route costs its length times haste, and its open ground times caution" {
  snake = Vitals { heat: 2500, thirst: 30, hunger: 20, fear: 10 }
  expect Route { stops: [east], length: 800, exposed: 300 }.cost(snake, 40)
    == 800 * 1430 + 300 * 1460
}
