// How the snake chooses its way: straight across, or round by the cover.
import ./habitat { exposure }
import ./layout { Layout }
import ./spot { Spot }
import ./vitals { Vitals, easy_heat }

const samples_per_leg = 12

// `exposed` is how much of the length is over open ground.
pub data Route { stops: List<Spot>, length: u16, exposed: u16 }

// How much the snake minds each grain of distance. Cold, thirst and hunger all hurry it.
fn haste(snake: Vitals) -> Int {
  1000 + 4 * max(easy_heat - snake.heat, 0) + max(snake.thirst, snake.hunger)
}

// How much more it minds each grain that's in the open.
fn caution(snake: Vitals, glare: u8) -> Int { 100 + 33 * Int(glare) + 4 * snake.fear }

fn Route.cost(self, snake: Vitals, glare: u8) -> Int {
  Int(@length) * haste(snake) + Int(@exposed) * caution(snake, glare)
}

pub fn choose(routes: [Route], snake: Vitals, glare: u8) -> Route {
  require routes.size > 0
  claim routes.has(result)
  claim every other in routes { result.cost(snake, glare) <= other.cost(snake, glare) }

  // It never risks more open ground than it has to, or goes further for nothing.
  claim every other in routes {
    other.length > result.length or other.exposed >= result.exposed
  }

  claim every other in routes {
    other.exposed > result.exposed or other.length >= result.length
  }

  routes.min_by(it => it.cost(snake, glare)) else panic("there's a route")
}

pub proof fn cold_never_lengthens_the_way(routes: [Route], easy: Vitals, cold: Vitals, glare: u8) {
  require routes.size > 0 and cold.fear == easy.fear
  require cold.heat <= easy.heat
  require cold.thirst >= easy.thirst and cold.hunger >= easy.hunger
  claim choose(routes, cold, glare).length <= choose(routes, easy, glare).length
}

pub proof fn fear_never_adds_open_ground(routes: [Route], calm: Vitals, afraid: Vitals, glare: u8) {
  require routes.size > 0 and afraid.fear > calm.fear
  require afraid == Vitals { ..calm, fear: afraid.fear }
  claim choose(routes, afraid, glare).exposed <= choose(routes, calm, glare).exposed
}

pub proof fn moonlight_never_adds_open_ground(routes: [Route], snake: Vitals, dim: u8, bright: u8) {
  require routes.size > 0 and bright > dim
  claim choose(routes, snake, bright).exposed <= choose(routes, snake, dim).exposed
}

// The straight way, and each way through one or two pieces of cover.
pub fn routes_between(layout: Layout, from: Spot, to: Spot) -> List<Route> {
  claim result.size > 0 and result[0].stops == [to]
  claim every way in result { way.stops.last() == to }

  covers = layout.things.filter(it => it.kind.cover > 0).map(it => it.spot)
  var routes: List<Route> = [measured(layout, from, [to])]
  for first in covers {
    routes.push(measured(layout, from, [first, to]))
    for second in covers {
      if second != first { routes.push(measured(layout, from, [first, second, to])) }
    }
  }

  routes
}

fn measured(layout: Layout, start: Spot, stops: [Spot]) -> Route {
  var from = start, length = 0, exposed = 0
  for to in stops {
    length += from.distance(to)
    exposed += from.distance(to) * mean_exposure(layout, from, to) / 100
    from = to
  }

  Route { stops, length: u16(length), exposed: u16(exposed) }
}

fn mean_exposure(layout: Layout, from: Spot, to: Spot) -> Int {
  var total = 0
  for sample in 0..samples_per_leg {
    share = (F64(sample) + 0.5) / F64(samples_per_leg)
    total += exposure(layout, Spot.at(from.point().mix(to.point(), share)))
  }

  total / samples_per_leg
}
