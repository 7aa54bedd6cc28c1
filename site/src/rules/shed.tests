import random
import ./clue { Clues }
import ./game { Game }
import ./habitat { Moon, Weather }
import ./layout { Thing, den, den_radius }
import ./motion { joint_at, joint_count }
import ./night { Night }
import ./spot { Spot }
import ../support/games {
  moss, mouse, night_of, pass_a_day, second_morning, sixth_morning, tenth_morning, will_shed,
}
import ../support/pinned { game_before_shedding }
import ../support/sample_nights { sample_sheds }

// The numbers of the nights that pass a test.
fn nights_where(game: Game, passes: fn(Night) -> Bool) -> List<Int> {
  List.filled_by(game.evenings.size, it => it + 1).filter(it => passes(night_of(game, it)))
}

fn meals_of(game: Game) -> List<Int> { nights_where(game, it => it.times(:feed) > 0) }

fn sheds_of(game: Game) -> List<Int> { nights_where(game, it => it.is_of_a_shed()) }

test "the second, third and fourth meals are equally likely to be the last" {
  var lasts = List<Int>()
  for seeds in 0..6 * 6 {
    if is_last_meal(1, seeds) { lasts.push(1) }
    lasts.push(
      if is_last_meal(2, seeds / 6) { 2 } else if is_last_meal(3, seeds % 6) { 3 } else { 4 }
    )
    expect is_last_meal(4, seeds)
  }

  expect [1, 2, 3, 4].map(meal => lasts.count(it => it == meal)) == [0, 12, 12, 12]
}

test "with good care it eats on nights 3 and 6, and first sheds on night 7, 10 or 13" {
  set_time_limit(3m)
  var rng = random.new(1), firsts = Set<Int>()
  for _ in 0..30 {
    var game = Game()
    while game.last_evening().snake.shed is none { pass_a_day(edit game, rng.below(1_000_000_000)) }
    expect meals_of(game) == [3, 6, 9, 12].filter(it => it < game.evenings.size)
    _ = firsts.add(game.evenings.size)
  }

  expect firsts.size == 3 and [7, 10, 13].all(it => firsts.has(it))
}

test "a shed lasts four nights on a full stomach, and the next is drawn afresh" {
  set_time_limit(2m)
  var game = sixth_morning()
  for _ in 7..=10 { pass_a_day(edit game, 0) }
  for _ in 11..=24 { pass_a_day(edit game, 2) }
  expect sheds_of(game) == [7, 8, 9, 10, 20, 21, 22, 23]
  expect nights_where(game, it => it.times(:halt) > 0) == sheds_of(game)
  expect meals_of(game) == [3, 6, 13, 16, 19]
  expect game.evenings[5..13].map(it => it.snake.hunger) == [540, 0, 0, 0, 0, 180, 360, 540]
}

test "in a shed, moss is welcome and a mouse is left, at the usual cost" {
  var game = sixth_morning()
  pass_a_day(edit game, 0, extras: [moss, mouse])
  expect game.layout.things.has(mouse)
  game.write(none, "")
  expect game.readings[6].trust_earned() == 1 and game.readings[6].is_right()
}

test "an older game counts no meal before its next night" {
  set_time_limit(2m)
  var game = game_before_shedding()
  expect game.skins().is_empty()
  for _ in 10..=16 { pass_a_day(edit game, 0) }
  expect meals_of(game) == [3, 6, 9, 12, 15] and sheds_of(game) == [16]
}

test "without moss it scrapes, and with moss it soaks once a night and is content" {
  set_time_limit(2m)
  seed = each(1..=6) * 300
  var game = sixth_morning(seed: seed)
  pass_a_day(edit game, seed)
  found = Clues(game.last_night())
  expect found.times(:halt) > 0 and found.times(:scrape) >= 2 and found.times(:soak) == 0
  game.write(:damp, "")
  expect game.readings[6].is_right() and game.trust == 4

  for night in 8..=10 {
    pass_a_day(edit game, seed + night, extras: [moss])
    lived = game.last_night()
    expect Clues(lived).times(:soak) == 1 and lived.times(:soak) == 1 and lived.times(:scrape) == 0
    soak = lived.steps.first_where(it => it.act == :soak) else panic("it soaked")
    expect soak.pose[0].is_within(moss.kind.radius + 6, moss.spot)
    game.write(none, "")
    expect game.readings[night - 1].trust_earned() == 2 and game.readings[night - 1].is_right()
  }
}

test "outside a shed, moss draws no mark of shedding, and Damp is a misreading" {
  var game = second_morning(seed: each(1..=4), extras: [moss])
  expect not game.last_night().steps.any(it => it.act is :halt | :scrape | :soak)
  game.write(:damp, "")
  expect not game.readings[1].is_right() and game.readings[1].unmet.is_empty()
}

test "the skin comes off on the fourth night, and is whole if it soaked on any three" {
  set_time_limit(2m)
  choice = each(0..16)
  moss_nights = [7, 8, 9, 10].filter(it => (choice >> (it - 7)) & 1 == 1)
  var game = tenth_morning(moss_nights)
  expect nights_where(game, it => it.times(:soak) > 0) == moss_nights
  expect nights_where(game, it => it.skin() is not none) == [10]
  game.write(none, "")
  expect game.readings.filter_map(it => it.skin)
    == [if moss_nights.size >= 3 { Condition.whole } else { :tattered }]
}

test "moss in the open gives scrapes, no curl and a tattered skin" {
  game = tenth_morning([7, 8, 9, 10], laid: Thing(:moss, Spot { x: 1150, y: 680 }))
  expect nights_where(game, it => it.times(:scrape) > 0) == [7, 8, 9, 10]
  expect nights_where(game, it => it.times(:soak) > 0).is_empty()
  expect game.last_night().skin()?.condition == :tattered
}

test "with everything put away it's itchy to the end, and a tattered skin still comes off" {
  set_time_limit(2m)
  var game = sixth_morning()
  game.write(none, "")
  for _ in 0..game.layout.things.size { game.tend(:remove(0)) }
  seed = each(1..=3) * 300
  for night in 7..=10 {
    _ = game.leave(seed + 3 * night)
    game.write(:damp, "")
    expect game.readings[night - 1].is_right()
  }

  last = game.readings[9]
  expect last.skin == :tattered and last.crowded_out == [:itch] and not last.unmet.has(:damp)
}

test "a skin lies on bare sand where the whole body lay, after the night's last errand" {
  set_time_limit(2m)
  for lived in sample_sheds(each(Weather.all), each(Moon.all)) {
    expect lived.times(:slough) == (if lived.evening.snake.shed?.night == 4 { 1 } else { 0 })
    cast = lived.skin() else {
      expect lived.times(:glide) == 0
      continue
    }

    for joint in 0..joint_count {
      place = cast.pose[joint]
      expect joint_at(lived.steps, cast.tick, joint).lies_at(place)
      expect not place.is_within(den_radius + 8, den)
      expect not lived.evening.habitat.layout.things.any(
        it => place.is_within(it.kind.radius + 8, it.spot)
      )
    }

    off = joint_at(lived.steps, cast.tick, 0).step
    expect not lived.steps[..off].any(it => it.act == :glide)
    expect lived.steps[off + 1..].all(
      it => it.act is :creep | :glide | :dash | :shift | :burrow | :sleep
    )
  }
}

test "the rattle gains six segments at most, and earlier nights keep the one that they had" {
  set_time_limit(2m)
  var game = tenth_morning([8, 9, 10])
  for night in 11..=81 {
    pass_a_day(edit game, 3 * night, extras: if will_shed(game, 0) { [moss][..] } else { [] })
  }

  expect game.skins().map(it => it.night) == [10, 20, 30, 40, 50, 60, 70, 80]
  expect game.skins().all(it => it.condition == :whole)
  expect [1, 11, 21, 51, 61, 71, 81].map(it => Int(night_of(game, it).segments_at(0)))
    == [0, 1, 2, 5, 6, 6, 6]
}
