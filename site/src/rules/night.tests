import ./almanac
import ./edition { Edition, latest_edition }
import ./habitat { Moon, Sky, Weather }
import ./layout { Kind, Thing, den, den_radius }
import ./motion { Pose, joint_count }
import ./spot { Spot }
import ../support/sample_nights { sample_nights, sample_sheds }

const cover = [
  Thing(:brush, Spot { x: 300, y: 400 }),
  Thing(:shelter, Spot { x: 520, y: 210 }),
  Thing(:shelter, Spot { x: 560, y: 590 }),
  Thing(:brush, Spot { x: 800, y: 400 }),
]

const stone = Thing(:stone, Spot { x: 560, y: 400 })
const dish = Thing(:dish, Spot { x: 340, y: 540 })
const mouse = Thing(:mouse, Spot { x: 390, y: 290 })

fn night(
  things: [Thing],
  weather: Weather,
  seed: Int,
  moon: Moon = :half,
  hunger: Int = 0,
) -> Night {
  habitat = Habitat { layout: Layout(things), sky: Sky { weather, moon } }
  Night.on_level_sand(Evening {
    habitat,
    snake: Vitals { thirst: 400, hunger },
    seed,
    edition: latest_edition,
  })
}

test "a well kept snake wants for nothing" {
  lived =
    night(cover + [stone, dish, mouse], each(Weather.cool, :mild, :hot), each(1..=4), hunger: 600)
  expect lived.unmet_needs().is_empty()
  expect lived.times(:feed) == 1 and lived.times(:drink) >= 1
  expect lived.layout_at(0).find(:mouse) is not none
  expect lived.layout_at(lived.end()).find(:mouse) is none
}

test "each thing that's left out shows in the sand" {
  seed = each(1..=4)
  spare_stone = Thing(:stone, Spot { x: 1000, y: 400 })
  expect night(cover + [dish], :cool, seed).unmet_needs() == [:warmth]
  expect night(cover + [dish, stone, spare_stone], :hot, seed).unmet_needs() == [:coolness]
  expect night(cover + [stone], :mild, seed).unmet_needs() == [:water]
  expect night(cover + [stone, dish], :mild, seed, hunger: 600).unmet_needs() == [:food]
  expect night([stone, dish], :mild, seed, moon: :full).unmet_needs() == [:cover]
}

test "the dish loses a night's water at dawn, or two nights' in the heat" {
  (weather, left) =
    each((Weather.bitter, 2), (Weather.cool, 2), (Weather.mild, 2), (Weather.hot, 1))
  lived = night([dish], weather, 1)
  expect lived.layout_at(lived.end() - 1).things == [dish]
  expect lived.layout_at(lived.end()).things == [Thing { ..dish, water: left }]
}

test "a cold snake creeps, and a warm one doesn't" {
  expect night(cover + [dish], :bitter, 1).times(:creep) > 0
  expect night(cover + [dish], :mild, 1).times(:creep) == 0
}

// How far the middle of the body may go in one step, with two grains for rounding.
table longest_step(act: Act) -> Int {
  :creep => 26
  :glide => 44
  :dash  => 70
  :halt  => 68
  :shift => 58
  else   => 46
}

fn middle_of(pose: Pose) -> Spot {
  Spot.nearest(pose.sum(it => Int(it.x)) / joint_count, pose.sum(it => Int(it.y)) / joint_count)
}

fn expect_short_steps(lived: Night) {
  for next in 1..lived.steps.size {
    (from, to) = (lived.steps[next - 1], lived.steps[next])
    expect middle_of(from.pose).distance(middle_of(to.pose)) <= longest_step(to.act)
  }

  // The body is never stretched, so no print is longer than the gap between two joints.
  expect lived.prints.all(it => it.mark.from.is_within(8, it.mark.to))
}

test "no step carries the snake further than one stride" {
  set_time_limit(2m)
  (weather, moon) = (each(Weather.all), each(Moon.all))
  for lived in sample_nights(weather, moon) + sample_sheds(weather, moon) {
    expect_short_steps(lived)
  }
}

test "every night runs from the den to the den in short steps, and is the same once it's been saved" (
  things: List<(Kind, Spot)>,
  sky: Sky,
  snake: Vitals,
  seed: Int,
  edition: Edition,
) {
  var layout = Layout([])
  for (kind, place) in things { _ = layout.add(Thing(kind, place)) }
  lived = Night.on_level_sand(Evening { habitat: Habitat { layout, sky }, snake, seed, edition })
  for step in [0, lived.steps.size - 1] {
    expect lived.steps[step].pose.all(it => it.is_within(den_radius / 2, den))
  }

  expect_short_steps(lived)
  expect Night.on_level_sand(json.decode<Evening>(json.encode(lived.evening))) == lived
}

// A saved night is worked out again for its replay. So a change that fails this would also change
// the nights in people's journals, and needs a new edition.
test "the first night's prints stay where they are" {
  prints = Night.on_level_sand(almanac.first_evening()).prints
  expect (prints.size, prints.sum(it => it.tick * (it.mark.to.x + it.mark.to.y)))
    == (2622, 1908125467)
}
