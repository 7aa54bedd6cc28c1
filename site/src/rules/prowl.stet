// The snake's night, lived one step at a time from the den and back.
import random { Rng }
import ./act { Act }
import ./edition { Edition, latest_edition }
import ./errand { Errand, Outlook, is_clear }
import ./habitat { Habitat, exposure }
import ./layout { den }
import ./motion { Step, Steps }
import ./route
import ./spot { Point, Spot, angle_of, direction }
import ./stance { Stance, stride_length }
import ./vitals { Need, Vitals }

// It starts nothing new once this many minutes have passed.
const bedtime = 450

// A stride counts as one minute, and a pause passes in beats of this many.
pub const minutes_per_beat = 10

// The angles by which a stride may miss its goal. Even the widest brings the goal nearer.
const swerves = [0.0, -0.2, 0.2, -0.4, 0.4, -0.6, 0.6, -0.85, 0.85, -1.1, 1.1]

type Prowl {
  habitat: Habitat,
  snake: Vitals,
  stance: Stance,
  rng: Rng,
  edition: Edition = latest_edition,
  minute: Int = 0,
  steps: List<Step> = [],
  visited: List<Spot> = [],
}

// A shed's marks are made only in a shed, and a shedding snake never eats.
pub spec fn befits(act: Act, dusk: Vitals) -> Bool {
  if dusk.shed is none { act is not :halt | :scrape | :soak | :slough } else { act != :feed }
}

pub spec fn has_any(steps: [Step], act: Act) -> Bool {
  any step in steps { step.act == act }
}

// A night changes nothing about a shed but the itch, which a soak ends, and the skin.
pub spec fn is_same_shed(was: Vitals, now: Vitals, has_soaked: Bool) -> Bool {
  now.meals == was.meals
    and now.shed?.night == was.shed?.night
    and now.shed?.soaks == was.shed?.soaks
    and now.is_itchy() == (was.is_itchy() and not has_soaked)
    and (was.shed is none or now.hunger == was.hunger)
}

// These three steps are the end of one pause, so by the last of them the whole body has settled.
pub spec fn has_settled(steps: [Step], last: Int, act: Act) -> Bool {
  2 <= last < steps.size and every step in last - 2..=last {
    steps[step].act == act and steps[step].pose == steps[last].pose
  }
}

// The skin is worked off on a shed's fourth night and on no other, and that pause is seen through.
pub spec fn sloughs_on_time(steps: [Step], dusk: Vitals) -> Bool {
  if dusk.shed?.night != 4 { return not has_any(steps, :slough) }
  any last in 0..steps.size {
    has_settled(steps, last, :slough) and every later in last + 1..steps.size {
      steps[later].act is :creep | :glide | :dash | :shift | :burrow | :sleep
    }
  }
}

pub fn steps_of(habitat: Habitat, snake: Vitals, seed: Int, edition: Edition) -> Steps {
  claim result[0].act == :sleep
  claim every step in result { befits(step.act, snake) }
  claim is_same_shed(snake, result[result.size - 1].snake, has_any(result, :soak))
  claim sloughs_on_time(result, snake)

  // All night long, it's this night's moon that the snake feels and plans by.
  claim before route.choose(_, _, glare) { glare == habitat.sky.moon.glare }
  claim before Vitals.after_minute(_, _, _, _, glare) { glare == habitat.sky.moon.glare }

  // Each errand is for the urge that it feels at that moment.
  claim before Outlook.errand(outlook, urge, _) { last Vitals.urge(outlook.snake) returned urge }

  var prowl = Prowl {
    habitat,
    snake,
    stance: Stance { middle: den.point(), axis: 0.0 },
    rng: random.new(seed),
    edition,
  }

  prowl.take_step(:sleep, 0)

  var given_up: Need? = none
  while prowl.minute < bedtime {
    invariant prowl.steps.size > 0 and prowl.steps[0].act == :sleep
    invariant every step in prowl.steps { befits(step.act, snake) and step.act != :slough }
    invariant is_same_shed(snake, prowl.snake, has_any(prowl.steps, :soak))

    urge = prowl.snake.urge(given_up)
    errand = prowl.outlook().errand(urge, edit prowl.rng)
    prowl.run(errand)
    given_up = if urge?.sign == errand.act { urge } else { none }
  }

  if snake.shed is some(under_way) and under_way.is_last_night() { prowl.slough() }
  prowl.run(Errand { act: :sleep, spot: den })
  prowl.steps
}

fn Prowl.here(self) -> Spot { Spot.at(@stance.middle) }

fn Prowl.outlook(self) -> Outlook {
  Outlook { habitat: @habitat, snake: @snake, here: @here(), visited: @visited, edition: @edition }
}

// What the snake may do on its way somewhere.
spec fn is_on_the_way(act: Act, snake: Vitals) -> Bool {
  act is :creep | :dash | :shift | :burrow
    or act == (if snake.is_dull() { Act.halt } else { :glide })
}

// The night has gone on, with only this act and those on the way to it.
spec fn goes_on(was: Prowl, now: Prowl, act: Act) -> Bool {
  now.steps.size >= was.steps.size
    and (every step in 0..was.steps.size { now.steps[step] == was.steps[step] })
    and (every step in was.steps.size..now.steps.size {
      now.steps[step].act == act or is_on_the_way(now.steps[step].act, was.snake)
    })
    and now.snake.meals == was.snake.meals
    and (act == :feed or now.snake.hunger == was.snake.hunger)
}

spec fn ends_in(was: Prowl, now: Prowl, act: Act) -> Bool {
  goes_on(was, now, act)
    and now.steps.size >= was.steps.size + 3
    and has_settled(now.steps, now.steps.size - 1, act)
    and now.steps[now.steps.size - 1].snake == now.snake
    and now.snake.shed == (if act == :soak { was.snake.soaked() } else { was.snake.shed })
}

fn Prowl.run(edit self, errand: Errand) {
  claim ends_in(old self, self, errand.act)

  // It goes by each stop of the route that suits it now, under tonight's moon, and by no other.
  spec ways = route.routes_between(old @habitat.layout, old @here(), errand.spot)
  spec stops = route.choose(ways, old @snake, old @habitat.sky.moon.glare).stops
  claim before Prowl.travel(_, goal) { stops.get(Prowl.travel.calls.size) == goal }
  claim Prowl.travel.calls.size == stops.size

  routes = route.routes_between(@habitat.layout, @here(), errand.spot)
  chosen = route.choose(routes, @snake, @habitat.sky.moon.glare)
  for stop in chosen.stops {
    invariant goes_on(old self, self, :shift) and @snake.shed == old @snake.shed

    @travel(stop)
  }

  @pause(errand)
  if errand.act == :feed and @habitat.layout.find(:mouse) is some(mouse) {
    @habitat.layout.remove(mouse)
  }
}

fn Prowl.slough(edit self) {
  @run(@outlook().sloughing())
  if edit @snake.shed is some(ending) { ending.is_skin_on = false }
}

// If its nerve breaks on the way, it buries itself until it can go on.
fn Prowl.travel(edit self, goal: Spot) {
  claim goes_on(old self, self, :shift) and @snake.shed == old @snake.shed

  while (goal.point() - @stance.middle).length() > stride_length(@snake.gait()) + 30.0 {
    invariant goes_on(old self, self, :shift) and @snake.shed == old @snake.shed

    gait = @snake.gait()
    ahead = @stance.stride(@aim(goal), gait)
    if @snake.is_panicked() and @can_dig(Spot.at(ahead.middle)) {
      @pause(Errand { act: :burrow, spot: Spot.at(ahead.middle) })
    } else {
      @stance = ahead
      @take_step(if ahead.curl > 0.0 { :shift } else { gait }, 1)
    }
  }
}

fn Prowl.can_dig(self, place: Spot) -> Bool {
  is_clear(@habitat.layout, place) and not @visited.any(it => it.is_within(100, place))
}

// Where to throw itself next. It wavers a little, and bends its way round whatever is ahead.
fn Prowl.aim(self, goal: Spot) -> Point {
  way = goal.point() - @stance.middle
  waver = 0.25 * (F64(@minute) / 2.7).sin()
  ahead = min(way.length(), 130.0)
  swerve = swerves.min_by(swerve => {
    heading = direction(angle_of(way) + swerve)
    snags = [0.4, 0.7, 1.0].sum(it => @snag(Spot.at(@stance.middle + heading * ahead * it), goal))
    snags + (50.0 * (swerve - waver).abs()).to_int_clamped()
  }) else panic("there are swerves")

  @stance.middle + direction(angle_of(way) + swerve)
}

// How much it would rather not cross a place, for the glass, a hard thing or one of its own
// hollows.
fn Prowl.snag(self, place: Spot, goal: Spot) -> Int {
  wall = min(min(place.x, spot.width - place.x), min(place.y, spot.height - place.y))
  hard = @habitat.layout.things.filter(it => it.kind.is_hard and not it.spot.is_within(130, goal))
  4 * max(70 - wall, 0)
    + hard.sum(it => max(it.kind.radius + 45 - it.spot.distance(place), 0))
    + 2 * @visited.sum(it => max(105 - it.distance(place), 0))
}

fn Prowl.pause(edit self, errand: Errand) {
  claim ends_in(old self, self, errand.act)

  settled = Stance {
    middle: errand.spot.point(),
    axis: errand.axis else @stance.axis,
    side: @stance.side,
    posture: errand.act,
  }

  @stance = @stance.toward(settled)
  @take_step(:shift, 1)
  @stance = settled
  beats = if errand.act is :drink | :burrow | :sleep { 3 } else { 5 + @rng.below(3) }
  for beat in 0..beats {
    invariant goes_on(old self, self, errand.act) and identical(@stance, settled)
    invariant @steps.size == old @steps.size + 1 + beat and @steps[@steps.size - 1].snake == @snake
    invariant every step in old @steps.size + 1..@steps.size {
      @steps[step].act == errand.act and @steps[step].pose == settled.pose()
    }

    invariant @snake.shed
      == (if errand.act == :soak and beat > 0 { old @snake.soaked() } else { old @snake.shed })

    @take_step(errand.act, minutes_per_beat)
  }

  @visited.push(errand.spot)
}

fn Prowl.take_step(edit self, act: Act, minutes: Int) {
  claim @snake.shed
    == (if act == :soak and minutes > 0 { old @snake.soaked() } else { old @snake.shed })
  claim @snake.meals == old @snake.meals and (act == :feed or @snake.hunger == old @snake.hunger)
  claim @steps == old @steps + [Step { pose: @stance.pose(), act, minute: @minute, snake: @snake }]
  claim identical(@stance, old @stance)

  ground = @habitat.temperature(@here())
  openness = exposure(@habitat.layout, @here())
  for _ in 0..minutes {
    @snake = @snake.after_minute(act, ground, openness, @habitat.sky.moon.glare)
  }

  @minute += minutes
  @steps.push(Step { pose: @stance.pose(), act, minute: @minute, snake: @snake })
}
