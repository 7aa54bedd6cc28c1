import ./clue { Clues }
import ./layout { Kind }
import ./vitals { Vitals }
import ../support/games {
  first_afternoon, kept_overnight, moss, mouse, pass_a_day, read_and_care, second_morning,
  will_shed,
}
import ../support/hard_nights {
  cold_lost_burrow_night, hungry_night, lost_burrow_night, morning_after, thirsty_night,
}

test "the first night is a cold one, and nothing else is wrong" {
  expect Night.on_level_sand(almanac.first_evening()).unmet_needs() == [:warmth]
}

test "good care earns a glimpse after every third night, in all weathers" {
  seed = each(1..=3) * 1000
  var game = Game(), glimpses = List<Int>()
  for day in 1..=16 {
    read_and_care(edit game, extras: if will_shed(game, seed + day) { [moss][..] } else { [] })
    if game.leave(seed + day) { glimpses.push(day) }
  }

  expect glimpses == [4, 7, 10, 13, 16] and game.replays == 16
}

test "neglect never earns one" {
  seed = each(1..=3) * 1000
  var game = Game()
  for day in 1..=16 {
    game.write(:warmth, "")
    expect game.trust == 0 and not game.leave(seed + day)
  }
}

test "two stones in the sun see it through a bitter night, wherever they stand" {
  var game = first_afternoon()
  while game.tonight().sky.weather != :bitter {
    pass_a_day(edit game, 1)
    game.write(none, "")
  }

  for _ in 0..game.layout.things.size { game.tend(:remove(0)) }
  for (x, y) in [(628, 119), (421, 578)] { game.tend(:add(Thing(Kind.stone, Spot { x, y }))) }
  _ = game.leave(1)
  lived = game.last_night()
  expect lived.times(:huddle) == 0 and lived.times(:bask) > 0
}

test "a mouse that it doesn't want halves a good night's trust" {
  var game = second_morning(seed: 2, extras: [mouse])
  game.write(none, "")
  expect game.trust == 1
}

test "a guess is right if it names any unmet need, and two such needs cost trust" {
  reading = Reading { guess: :food, note: "", unmet: [:water, :food], left_mouse: false }
  expect reading.is_right() and reading.trust_earned() == -1
  expect not Reading { ..reading, guess: each(none, some(Need.cover)) }.is_right()
  expect Reading { ..reading, guess: none, unmet: [] }.is_right()
}

test "today's raking lies under tonight's tracks" {
  stroke = Stroke { spots: [Spot { x: 100, y: 100 }, Spot { x: 200, y: 100 }] }
  var game = first_afternoon()
  game.tend(:rake(stroke))
  _ = game.leave(2)
  expect game.last_evening().raking == [stroke] and game.raking.is_empty()
}

test "the snake wakes calm and warm, and a day emptier than it went to bed" {
  var game = Game()
  for day in 1..=3 {
    bedtime = game.last_night().steps.last() else panic("a night has steps")
    game.write(none, "")
    _ = game.leave(day)
    expect game.last_evening().snake
      == Vitals { heat: 2600, thirst: bedtime.snake.thirst + 120, hunger: 200 + 180 * day, fear: 0 }
  }
}

test "one need in the sand is enough to make Nothing a misreading" {
  expect not Reading {
    guess: none,
    note: "",
    unmet: [each(Need.all)],
    left_mouse: false,
  }.is_right()
}

const guesses: List<Need?> = [:warmth, :coolness, :water, :food, :cover, :damp, none]

// The guesses that are well read after a night, and what the night does to trust.
fn outcome(dusk: Evening) -> (List<Need?>, Int) { outcome_of(morning_after(dusk, trust: 3)) }

fn outcome_of(morning: Game) -> (List<Need?>, Int) {
  var well_read = List<Need?>(), changes = List<Int>()
  for guess in guesses {
    var game = copy morning
    game.write(guess, "")
    if game.readings[game.readings.size - 1].is_right() { well_read.push(guess) }
    changes.push(game.trust - morning.trust)
  }

  expect changes.all(it => it == changes[0])
  (well_read, changes[0])
}

test "a need that was crowded out is well read, and makes no difference to trust" {
  expect outcome(thirsty_night) == ([:warmth, :water, :food], -1)
  expect outcome(hungry_night) == ([:food, none], 2)
}

test "a hidden need may be named or missed, and counts against trust either way" {
  expect outcome(lost_burrow_night) == ([:cover, none], 0)
  expect outcome(cold_lost_burrow_night) == ([:warmth, :cover], -1)
}

test "a need that only the kept tracks show may be named or missed, and costs no trust" {
  var game = Game()
  read_and_care(edit game, guess: :warmth)
  kept = kept_overnight(game)
  expect Clues(kept.last_night()).times(:huddle) >= 2 and kept.last_night().times(:huddle) == 0
  expect outcome_of(kept) == ([:warmth, none], 2)
  _ = game.leave(2)
  expect outcome_of(game) == ([none], 2)
}

test "a need that both nights had is unmet, and Nothing is a misreading of it" {
  var game = Game()
  game.write(:warmth, "")
  game = kept_overnight(game)
  expect outcome_of(game) == ([:warmth], 0)
  game.write(none, "")
  expect game.readings[1].unmet == [:warmth] and game.readings[1].lingering.is_empty()
}

test "through a fortnight of neglect, keeping the tracks costs nothing, and a fair guess is well read" {
  set_time_limit(2m)
  seed = each(1..=3) * 1000
  var kept = Game(), leveled = Game()
  for day in 1..=14 {
    found = Clues(kept.last_night())
    well_read = outcome_of(kept).0
    for need in Need.all {
      if found.times(need.sign) >= 2 { expect well_read.has(need) }
    }

    expect outcome_of(leveled).0.all(it => well_read.has(it))
    kept.write(none, "")
    leveled.write(none, "")
    expect Reading { ..kept.readings[day - 1], lingering: [] } == leveled.readings[day - 1]
    kept = kept_overnight(kept, seed: seed + day)
    _ = leveled.leave(seed + day)
    expect kept.last_night().steps == leveled.last_night().steps
    expect kept.last_evening().keeps_tracks == (day % 2 == 1)
  }
}
