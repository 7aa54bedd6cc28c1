// The snake's night, lived one step at a time from the den and back.
import random { Rng }
import ./act { Act }
import ./edition { Edition, latest_edition }
import ./errand { Errand, Outlook, is_clear }
import ./habitat { Habitat, exposure }
import ./layout { den }
import ./motion { Step, Steps }
import ./route
import ./spot { Point, Spot, angle_of, direction }
import ./stance { Stance, stride_length }
import ./vitals { Need, Vitals }

// It starts nothing new once this many minutes have passed.
const bedtime = 450

// A stride counts as one minute, and a pause passes in beats of this many.
pub const minutes_per_beat = 10

// The angles by which a stride may miss its goal. Even the widest brings the goal nearer.
const swerves = [0.0, -0.2, 0.2, -0.4, 0.4, -0.6, 0.6, -0.85, 0.85, -1.1, 1.1]

type Prowl {
  habitat: Habitat,
  snake: Vitals,
  stance: Stance,
  rng: Rng,
  edition: Edition = latest_edition,
  minute: Int = 0,
  steps: List<Step> = [],
  visited: List<Spot> = [],
}

pub fn steps_of(habitat: Habitat, snake: Vitals, seed: Int, edition: Edition) -> Steps {
  claim result[0].act == :sleep

  // All night long, it's this night's moon that the snake feels and plans by.
  claim before route.choose(_, _, glare) { glare == habitat.sky.moon.glare }
  claim before Vitals.after_minute(_, _, _, _, glare) { glare == habitat.sky.moon.glare }

  // Each errand is for the urge that it feels at that moment.
  claim before Outlook.errand(outlook, urge, _) { last Vitals.urge(outlook.snake) returned urge }

  var prowl = Prowl {
    habitat,
    snake,
    stance: Stance { middle: den.point(), axis: 0.0 },
    rng: random.new(seed),
    edition,
  }

  prowl.take_step(:sleep, 0)

  var given_up: Need? = none
  while prowl.minute < bedtime {
    urge = prowl.snake.urge(given_up)
    errand = prowl.outlook().errand(urge, edit prowl.rng)
    prowl.run(errand)
    given_up = if urge?.sign == errand.act { urge } else { none }
  }

  if snake.shed is some(under_way) and under_way.is_last_night() { prowl.slough() }
  prowl.run(Errand { act: :sleep, spot: den })
  prowl.steps
}

fn Prowl.here(self) -> Spot { Spot.at(@stance.middle) }

fn Prowl.outlook(self) -> Outlook {
  Outlook { habitat: @habitat, snake: @snake, here: @here(), visited: @visited, edition: @edition }
}

fn Prowl.run(edit self, errand: Errand) {
  // It goes by each stop of the route that suits it now, under tonight's moon, and by no other.
  spec ways = route.routes_between(old @habitat.layout, old @here(), errand.spot)
  spec stops = route.choose(ways, old @snake, old @habitat.sky.moon.glare).stops
  claim before Prowl.travel(_, goal) { stops.get(Prowl.travel.calls.size) == goal }
  claim Prowl.travel.calls.size == stops.size

  routes = route.routes_between(@habitat.layout, @here(), errand.spot)
  chosen = route.choose(routes, @snake, @habitat.sky.moon.glare)
  for stop in chosen.stops { @travel(stop) }
  @pause(errand)
  if errand.act == :feed and @habitat.layout.find(:mouse) is some(mouse) {
    @habitat.layout.remove(mouse)
  }
}

fn Prowl.slough(edit self) {
  @run(@outlook().sloughing())
  if edit @snake.shed is some(ending) { ending.is_skin_on = false }
}

// If its nerve breaks on the way, it buries itself until it can go on.
fn Prowl.travel(edit self, goal: Spot) {
  while (goal.point() - @stance.middle).length() > stride_length(@snake.gait()) + 30.0 {
    gait = @snake.gait()
    ahead = @stance.stride(@aim(goal), gait)
    if @snake.is_panicked() and @can_dig(Spot.at(ahead.middle)) {
      @pause(Errand { act: :burrow, spot: Spot.at(ahead.middle) })
    } else {
      @stance = ahead
      @take_step(if ahead.curl > 0.0 { :shift } else { gait }, 1)
    }
  }
}

fn Prowl.can_dig(self, place: Spot) -> Bool {
  is_clear(@habitat.layout, place) and not @visited.any(it => it.is_within(100, place))
}

// Where to throw itself next. It wavers a little, and bends its way round whatever is ahead.
fn Prowl.aim(self, goal: Spot) -> Point {
  way = goal.point() - @stance.middle
  waver = 0.25 * (F64(@minute) / 2.7).sin()
  ahead = min(way.length(), 130.0)
  swerve = swerves.min_by(swerve => {
    heading = direction(angle_of(way) + swerve)
    snags = [0.4, 0.7, 1.0].sum(it => @snag(Spot.at(@stance.middle + heading * ahead * it), goal))
    snags + (50.0 * (swerve - waver).abs()).to_int_clamped()
  }) else panic("there are swerves")

  @stance.middle + direction(angle_of(way) + swerve)
}

// How much it would rather not cross a place, for the glass, a hard thing or one of its own
// hollows.
fn Prowl.snag(self, place: Spot, goal: Spot) -> Int {
  wall = min(min(place.x, spot.width - place.x), min(place.y, spot.height - place.y))
  hard = @habitat.layout.things.filter(it => it.kind.is_hard and not it.spot.is_within(130, goal))
  4 * max(70 - wall, 0)
    + hard.sum(it => max(it.kind.radius + 45 - it.spot.distance(place), 0))
    + 2 * @visited.sum(it => max(105 - it.distance(place), 0))
}

fn Prowl.pause(edit self, errand: Errand) {
  settled = Stance {
    middle: errand.spot.point(),
    axis: errand.axis else @stance.axis,
    side: @stance.side,
    posture: errand.act,
  }

  @stance = @stance.toward(settled)
  @take_step(:shift, 1)
  @stance = settled
  beats = if errand.act is :drink | :burrow | :sleep { 3 } else { 5 + @rng.below(3) }
  for _ in 0..beats { @take_step(errand.act, minutes_per_beat) }
  @visited.push(errand.spot)
}

fn Prowl.take_step(edit self, act: Act, minutes: Int) {
  ground = @habitat.temperature(@here())
  openness = exposure(@habitat.layout, @here())
  for _ in 0..minutes {
    @snake = @snake.after_minute(act, ground, openness, @habitat.sky.moon.glare)
  }

  @minute += minutes
  @steps.push(Step { pose: @stance.pose(), act, minute: @minute, snake: @snake })
}
