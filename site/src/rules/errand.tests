import ./habitat { Sky, Weather, is_shaded }
import ./layout { Kind, off_the_walls }
import ./shed { Shed }

const middle = Spot { x: 640, y: 400 }
const stone = Thing(:stone, middle)
const brush = Thing(:brush, Spot { x: 1000, y: 600 })
const bark = Thing(:shelter, Spot { x: 1000, y: 200 })

fn errand(need: Need, things: [Thing], weather: Weather = :cool, heat: Int = 2600) -> Errand {
  habitat = Habitat { layout: Layout(things), sky: Sky { weather, moon: :half } }
  var rng = random.new(1)
  Outlook { habitat, snake: Vitals { heat }, here: den }.errand(need, edit rng)
}

test "in a bare enclosure, each need leaves its own sign" {
  need = each(Need.warmth, Need.coolness, Need.water, Need.food, Need.damp)
  expect errand(need, [], weather: if need == :coolness { :hot } else { :cool }).act == need.sign
}

test "it basks by a sunlit stone, and a bitter night takes two" {
  expect errand(:warmth, [stone]).act == :bask
  expect errand(:warmth, [stone]).spot.is_within(130, middle)
  expect errand(:warmth, [stone], weather: :bitter).act == :huddle
  expect errand(:warmth, [stone, Thing(:stone, bark.spot)], weather: :bitter).act == :bask
}

// Up to two things of one kind, and whatever else fits close round them, anywhere in the enclosure.
fn cluster(kind: Kind, edit rng: Rng) -> Layout {
  var things = Layout([])
  (x, y) = (rng.below(spot.width), rng.below(spot.height))
  for next in [kind, kind, :dish, :mouse, :brush, :shelter][..2 + rng.below(5)] {
    place = Spot.nearest(x + rng.below(500) - 250, y + rng.below(500) - 250)
    _ = things.add(Thing(next, off_the_walls(place)))
  }

  things
}

test "what the field guide prescribes is enough, wherever it stands" (seed: Int) {
  var rng = random.new(seed)
  for _ in 0..40 {
    stones = cluster(:stone, edit rng)
    sunny = stones.things.count(it => it.kind == :stone and not is_shaded(stones, it))
    if sunny >= 1 {
      expect errand(:warmth, stones.things, weather: :cool).act == :bask
    }

    if sunny >= 2 {
      expect errand(:warmth, stones.things, weather: :bitter).act == :bask
    }

    shelters = cluster(:shelter, edit rng)
    if shelters.find(:shelter) is not none {
      expect errand(:coolness, shelters.things, weather: :hot).act == :lounge
    }
  }
}

test "it squeezes in beside a stone or bark that's hemmed into a corner" {
  corner = Thing(:stone, Spot { x: 1190, y: 114 })
  fence = [Thing(:dish, Spot { x: 1090, y: 150 }), Thing(:brush, Spot { x: 1190, y: 266 })]
  expect errand(:warmth, fence + [corner]).act == :bask

  hemmed = [
    Thing(:shelter, Spot { x: 124, y: 710 }),
    Thing(:dish, Spot { x: 90, y: 576 }),
    Thing(:brush, Spot { x: 213, y: 632 }),
  ]
  expect errand(:coolness, hemmed, weather: :hot).act == :lounge
}

test "bark is relief on a hot night, unless there are too many stones" {
  expect errand(:coolness, [stone, bark], weather: :hot).act == :lounge
  expect errand(:coolness, [stone, bark, Thing(:stone, brush.spot)], weather: :hot).act == :trench
}

test "it drinks only if there's water" {
  expect errand(:water, [Thing(:dish, middle)]).act == :drink
  expect errand(:water, [Thing { kind: :dish, spot: middle }]).act == :search
}

test "it eats only near cover, and only if it's warm" {
  hidden = Thing(:mouse, Spot { x: 900, y: 600 })
  expect errand(:food, [brush, hidden]).act == :feed
  expect errand(:food, [brush, hidden], heat: 2100).act == :ambush
  expect errand(:food, [brush, Thing(:mouse, middle)]).act == :ambush
}

test "it soaks only in moss that's near cover, by the mouse's rule" {
  (x, is_near) = each((840, true), (839, false))
  place = Spot { x, y: 600 }
  expect errand(:damp, [brush, Thing(:moss, place)]).act == (if is_near { :soak } else { :scrape })
  expect (errand(:food, [brush, Thing(:mouse, place)]).act == :feed) == is_near
}

test "it doesn't eat while it's shedding, however hungry it is" {
  layout = Layout([brush, Thing(:mouse, Spot { x: 900, y: 600 })])
  habitat = Habitat { layout, sky: Sky { weather: :mild, moon: :half } }
  snake = Vitals { hunger: 1000, shed: Shed {} }
  var rng = random.new(1)
  expect Outlook { habitat, snake, here: den }.errand(:food, edit rng).act != :feed
}

test "it goes back to a trampled stone, and doesn't huddle while there's warmth to be had" {
  habitat = Habitat { layout: Layout([stone]), sky: Sky { weather: :cool, moon: :half } }
  outlook = Outlook { habitat, snake: Vitals {}, here: den, visited: List.filled(30, middle) }
  var rng = random.new(1)
  expect outlook.errand(:warmth, edit rng).act == :bask
}

// Saved nights depend on these edges too, though none of the pinned ones comes close to them.
test "it digests from 22 °C, and stops no nearer than 80 grains to the glass" {
  hidden = Thing(:mouse, Spot { x: 900, y: 600 })
  expect errand(:food, [brush, hidden], heat: 2200).act == :feed
  expect errand(:food, [brush, hidden], heat: 2199).act == :ambush
  expect is_roomy(Spot { x: 80, y: 80 }) and is_roomy(Spot { x: 1200, y: 720 })
  for (x, y) in [(79, 80), (80, 79), (1201, 720), (1200, 721)] {
    expect not is_roomy(Spot { x, y })
  }
}

test "it walks 1,500 grains to avoid a blocked place, and at most 300 to avoid a stale one" {
  sky = Sky { weather: :mild, moon: :half }
  bare = Outlook { habitat: Habitat { layout: Layout([]), sky }, snake: Vitals {}, here: middle }
  blocked = Outlook { ..bare, habitat: Habitat { layout: Layout([stone]), sky } }
  expect blocked.bother(middle) == bare.bother(middle) + 1500

  // The fresh place is just 300 grains further, so the two tie, and it takes whichever comes first.
  (stale, fresh) = (Spot { x: 740, y: 100 }, Spot { x: 1040, y: 100 })
  far = Outlook {
    ..bare,
    here: Spot { x: 340, y: 100 },
    visited: List.filled(9, Spot { x: 740, y: 300 }),
  }

  expect far.wander([stale, fresh]) == stale and far.wander([fresh, stale]) == fresh
}

// The most places on the snake's grid that one thing can rule out for a skin, wherever it stands.
fn most_ruled_out(kind: Kind) -> Int {
  near = spot.grid(50).filter(it => it.is_within(250, middle))
  var most = 0
  for offset in 0..50 * 50 {
    place = Spot.nearest(middle.x + offset % 50, middle.y + offset / 50)
    most = max(most, near.count(it => it.is_within(kind.radius + sloughing_room, place)))
  }

  most
}

test "no arrangement of the whole stock leaves it without bare sand for its skin" {
  expect Kind.all.sum(it => it.stock * most_ruled_out(it)) < open_ground(Layout([])).size
}
