// What the snake does about an urge, and where. If the enclosure can't meet the urge, it makes do,
// and each way of making do leaves its own sign in the sand.
import math { pi, tau }
import random { Rng }
import ./act { Act }
import ./edition { Edition, latest_edition }
import ./habitat { Habitat, exposure, is_covered }
import ./layout { Layout, Thing, den, den_radius }
import ./spot { Spot, angle_of, direction }
import ./vitals { Need, Vitals }

const basking_heat = 2700
const cooling_heat = 3000
const digesting_heat = 2200

// It would sooner not stop this close to where it has already been.
const elbow_room = 150

// This far from a thing's edge, the sand is clear of it and still has all its warmth or shade.
const close_by = 42

// A body that's working its skin off reaches less than this far from its middle.
const sloughing_room = 72

// `axis` is given if the body has to lie in a certain direction.
pub data Errand { act: Act, spot: Spot, axis: F64? = none }

// All that the snake knows when it makes up its mind.
pub data Outlook {
  habitat: Habitat,
  snake: Vitals,
  here: Spot,
  visited: List<Spot> = [],
  edition: Edition = latest_edition,
}

pub fn Outlook.errand(self, urge: Need?, edit rng: Rng) -> Errand {
  // The sand never sends the keeper after a need that the snake didn't feel.
  claim every need: Need {
    if result.act == need.sign { urge == need }
  }

  claim result.act.is_pause() and result.act != :slough

  // It drinks, eats and soaks whenever it wants to and can, and never from nothing.
  claim (result.act == :drink)
    == (urge == :water and @habitat.layout.first(:dish) is some(dish) and dish.water > 0)
  claim (result.act == :feed)
    == (urge == :food
      and @snake.shed is none
      and @snake.heat >= digesting_heat
      and @habitat.layout.first(:mouse) is some(mouse)
      and is_covered(@habitat.layout, mouse.spot))
  claim (result.act == :soak)
    == (urge == :damp
      and @habitat.layout.first(:moss) is some(moss)
      and is_covered(@habitat.layout, moss.spot))

  ground = open_ground(@habitat.layout)
  need = urge else return Errand { act: :lounge, spot: @wander(rng.sample(ground, 10)) }
  match need {
    :warmth => @seek_warmth(ground)
    :coolness => @seek_coolness(ground)
    :water => @seek_water()
    :food => @seek_food(rng.sample(ground, 40))
    :cover => Errand { act: :lounge, spot: @best(ground, it => 20 * exposure(@habitat.layout, it)) }
    :damp => @seek_damp(ground)
  }
}

// It works its skin off where all of that will lie on bare sand, in plain sight.
pub fn Outlook.sloughing(self) -> Errand {
  bare = open_ground(@habitat.layout).filter(
    place => not @habitat.layout.things.any(
      it => it.spot.is_within(it.kind.radius + sloughing_room, place)
    )
  )
  Errand { act: :slough, spot: @best(bare, _ => 0) }
}

fn open_ground(layout: Layout) -> List<Spot> {
  spot.grid(50).filter(it => is_roomy(it) and is_clear(layout, it))
}

fn Outlook.seek_warmth(self, ground: [Spot]) -> Errand {
  warm = @places_at(ground, heat => heat >= basking_heat)
  if warm.is_empty() {
    return Errand { act: :huddle, spot: @best(ground, it => -@habitat.temperature(it)) }
  }

  Errand { act: :bask, spot: @best(warm, it => -@habitat.temperature(it)) }
}

fn Outlook.seek_coolness(self, ground: [Spot]) -> Errand {
  cool = @places_at(ground, heat => heat < cooling_heat)
  if cool.is_empty() {
    return Errand { act: :trench, spot: @best(ground, it => 5 * @habitat.temperature(it)) }
  }

  Errand { act: :lounge, spot: @best(cool, _ => 0) }
}

// The places whose temperature suits it. The right sand may be a thin ring round something, or be
// hemmed in by other things, so before giving up it tries close beside each of them.
fn Outlook.places_at(self, ground: [Spot], suits: fn(Int) -> Bool) -> List<Spot> {
  found = ground.filter(it => suits(@habitat.temperature(it)))
  if not found.is_empty() or not @edition.circles_things { return found }

  beside = @habitat.layout.things.flat_map(it => ring(it.spot, F64(it.kind.radius + close_by), 48))
  beside.filter(it => is_roomy(it) and suits(@habitat.temperature(it)))
}

// With nothing in the dish, it noses along the glass for dew.
fn Outlook.seek_water(self) -> Errand {
  if @habitat.layout.first(:dish) is some(dish) and dish.water > 0 { return @face(dish, :drink) }

  along_glass = List.filled_by(
    20,
    i => Spot.nearest(190 + 100 * (i / 2), if i % 2 == 0 { 45 } else { spot.height - 45 }),
  )
  Errand { act: :search, spot: @best(along_glass, _ => 0), axis: pi }
}

// A cold or shedding snake leaves a mouse alone, as any does one that's out in the open.
fn Outlook.seek_food(self, ground: [Spot]) -> Errand {
  if @habitat.layout.first(:mouse) is some(mouse) {
    is_safe = is_covered(@habitat.layout, mouse.spot)
    can_digest = @snake.heat >= digesting_heat and @snake.shed is none
    if is_safe and can_digest { return @face(mouse, :feed) }
  }

  Errand { act: :ambush, spot: @best(ground, _ => 0) }
}

// It won't soak in the open, any more than it will eat there.
fn Outlook.seek_damp(self, ground: [Spot]) -> Errand {
  if @habitat.layout.first(:moss) is some(moss) and is_covered(@habitat.layout, moss.spot) {
    return @face(moss, :soak)
  }

  Errand { act: :scrape, spot: @best(ground, _ => 0) }
}

// Lies with its head at a thing.
fn Outlook.face(self, thing: Thing, act: Act) -> Errand {
  around = ring(thing.spot, F64(thing.kind.radius) * 2.3, 12)
  place = @best(around.filter(is_roomy), _ => 0)
  Errand { act, spot: place, axis: angle_of(place.point() - thing.spot.point()) }
}

fn ring(middle: Spot, radius: F64, count: Size) -> List<Spot> {
  List.filled_by(
    count,
    i => Spot.at(middle.point() + direction(tau * F64(i) / F64(count)) * radius),
  )
}

// With nothing better to do it explores, and likes a hidden place that it hasn't seen tonight.
fn Outlook.wander(self, places: [Spot]) -> Spot {
  @best(places, place => {
    staleness = min(@visited.sum(it => max(300 - it.distance(place), 0)), 300)
    staleness + 10 * exposure(@habitat.layout, place) - 2 * min(place.distance(@here), 400)
  })
}

// The place with the least `drawback`, favoring one that's near, hidden, clear and fresh.
fn Outlook.best(self, places: [Spot], drawback: fn(Spot) -> Int) -> Spot {
  places.min_by(it => drawback(it) + @bother(it)) else panic("there's always somewhere to go")
}

fn Outlook.bother(self, place: Spot) -> Int {
  crowding = @visited.sum(it => max(elbow_room - it.distance(place), 0))
  blocked = if is_clear(@habitat.layout, place) { 0 } else { 1500 }
  place.distance(@here) + 4 * exposure(@habitat.layout, place) + 12 * crowding + blocked
}

fn is_roomy(place: Spot) -> Bool {
  80 <= place.x <= spot.width - 80 and 80 <= place.y <= spot.height - 80
}

// Whether a pause here would be on bare sand, where the keeper could find it.
pub fn is_clear(layout: Layout, place: Spot) -> Bool {
  not place.is_within(den_radius + 70, den)
    and not layout.things.any(
      it => it.kind != :mouse and it.spot.is_within(it.kind.radius + 36, place)
    )
}
