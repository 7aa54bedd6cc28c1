import ./almanac
import ./game { Game }
import ./habitat { Habitat, Sky, Weather }
import ./layout { Layout, Thing }
import ./night { Evening, Outset }
import ./raking { Stroke }
import ./vitals { Vitals }
import ../support/games { first_afternoon, kept_overnight, second_afternoon, tenth_morning }
import ../support/hard_nights { cold_lost_burrow_night, lost_burrow_night }
import ../support/sample_nights { sample_nights, sample_sheds }

const first_night = Night.on_level_sand(almanac.first_evening())

test "the clues tell the night in order" {
  pauses = Clues(first_night).all.filter(it => it.act.is_pause())
  expect pauses.map(it => it.act) == [:lounge, :huddle, :drink, :huddle, :lounge, :huddle, :lounge]
  expect pauses[2].minutes == 30
}

test "pointing at a coil finds it, and pointing at bare sand finds nothing" {
  clues = Clues(first_night)
  index = clues.index_at(Spot { x: 950, y: 150 }) else panic("there's a coil")
  expect clues.all[index].act == :huddle
  expect clues.index_at(Spot { x: 300, y: 720 }) is none
}

test "a mouse that has been eaten doesn't hide the marks of the meal" {
  mouse = Thing(:mouse, Spot { x: 599, y: 637 })
  layout =
    Layout([mouse, Thing(:stone, Spot { x: 284, y: 243 }), Thing(:brush, Spot { x: 654, y: 530 })])
  clues = Clues(Night.on_level_sand(Evening {
    habitat: Habitat { layout, sky: Sky { weather: :bitter, moon: :full } },
    snake: Vitals { thirst: 621, hunger: 860 },
    seed: 4318,
  }))

  expect clues.index_at(mouse.spot).map(it => clues.all[it].act) == :feed
}

test "the snake goes round its own hollows, so a cold night's signs can all be found" {
  night = Night.on_level_sand(Evening { ..almanac.first_evening(), seed: each(1..=20) })
  expect Clues(night).all.count(it => it.act == :huddle) == night.times(:huddle)
}

test "a burrow that's all but wiped out isn't found" {
  (evening, spirals) = each((lost_burrow_night, 0), (cold_lost_burrow_night, 3))
  lived = Night.on_level_sand(evening)
  found = Clues(lived).all.map(it => it.act)
  expect lived.times(:burrow) == 2 and found.count(it => it == :burrow) == 1
  expect found.count(it => it == :huddle) == spirals
}

test "a mark is found while ten of its prints show, and not with nine" {
  coil = runs_of(first_night).first_where(it => it.act == :huddle) else panic("there's a coil")
  own = Clues(first_night).showing.filter(it => coil.first <= it.step <= coil.last)
  expect clue_of(coil, own[..10]) is not none
  expect clue_of(coil, own[..9]) is none
}

test "a print shows only if its own step was the last to touch that grain" {
  morning = Game().layout
  plainly = first_night.prints.filter(print => {
    place = print.mark.to
    top = first_night.prints.last_where(it => it.mark.covers(place.x, place.y))
    top?.step == print.step and not is_under_something(morning, place)
  })

  expect Clues(first_night).showing.map(it => (it.spot, it.step))
    == plainly.map(it => (it.mark.to, it.step))
  expect plainly.size < first_night.prints.size
}

// How many times the snake made a sign that still has ten prints in plain sight.
fn plainly_found(lived: Night, sign: Act) -> Int {
  things = lived.layout_at(lived.end()).things
  var in_sight = List<Int>()
  for index, step in lived.steps {
    if step.act != sign { continue }
    if lived.steps[index - 1].act != sign { in_sight.push(0) }
    in_sight[in_sight.size - 1] += lived.prints.count(print => {
      place = print.mark.to
      print.step == index
        and lived.prints.last_where(it => it.mark.covers(place.x, place.y))?.step == index
        and not place.is_within(den_radius, den)
        and not things.any(it => place.is_within(it.kind.radius, it.spot))
    })
  }

  in_sight.count(it => it >= 10)
}

test "the lens finds just the signs that a plain search does" {
  set_time_limit(2m)
  weather = each(Weather.all)
  hard = [Night.on_level_sand(lost_burrow_night), Night.on_level_sand(cold_lost_burrow_night)]
  for lived in sample_nights(weather, :full) + sample_sheds(weather, :full) + hard {
    clues = Clues(lived)
    for need in Need.all {
      expect clues.times(need.sign) == plainly_found(lived, need.sign)
    }
  }
}

test "through a fortnight of neglect, every unmet need can be read from the sand" {
  set_time_limit(2m)
  seed = each(1..=4) * 1000
  var played = Game()
  for day in 1..=14 {
    lived = played.last_night()
    clues = Clues(lived).all
    for need in lived.unmet_needs() { expect clues.count(it => it.act == need.sign) >= 2 }
    played.write(none, "")
    if day % 4 == 0 { played.tend(:remove(0)) }
    _ = played.leave(seed + day)
  }
}

test "the lens finds a skin once on the trail, and from any point along it" {
  set_time_limit(2m)
  var skins = 0
  for lived in sample_sheds(each(Weather.all), :half) {
    clues = Clues(lived)
    expect clues.all.filter_map(it => it.skin) == [lived.skin()].filter_map(it => it?.condition)
    cast = lived.skin() else continue
    skins += 1
    for place in cast.pose {
      expect clues.index_at(place).map(it => clues.all[it].act) == :slough
    }

    // It hides no mark, so each of the others can still be pointed at.
    for index in 0..clues.all.size {
      expect clues.showing.any(
        it => clues.index_of(it) == index and clues.index_at(it.spot) == index
      )
    }
  }

  expect skins > 0
}

// The act and the first step of each of a night's marks that has ten prints in plain sight. That
// night's prints lie in the morning's sand from position `from`.
fn plainly_marks(made: Night, from: Int, lived: Night) -> List<(Act, Int)> {
  (sand, things) = (lived.sand_at(lived.end()), lived.layout_at(lived.end()).things)
  var in_sight = List.filled(made.steps.size, 0)
  for print in made.prints {
    place = print.mark.to
    top = sand.find_last_where(it => it.covers(place.x, place.y)) else panic("it covers itself")
    is_hidden = made.prints.get(top - from)?.step != print.step
      or place.is_within(den_radius, den)
      or things.any(it => place.is_within(it.kind.radius, it.spot))
    var first = print.step
    while first > 0 and made.steps[first - 1].act == made.steps[first].act { first -= 1 }
    if not is_hidden { in_sight[first] += 1 }
  }

  List
    .filled_by(made.steps.size, first => (made.steps[first].act, Int(first)))
    .filter(((act, first)) => in_sight[first] >= 10 and act is not :shift | :sleep)
}

test "on kept sand, the lens finds the older marks that a plain search does, and then last night's" {
  set_time_limit(2m)
  weather = each(Weather.all)
  (earlier, later) = (sample_sheds(weather, :half), sample_nights(weather, :full))
  var found = 0, lost = 0
  for index in 0..earlier.size by 4 {
    (before, alone) = (earlier[index], later[index + 3])
    lived = Night(Outset { evening: alone.evening, kept: before.evening })
    older = plainly_marks(before, raking.marks_of(before.evening.raking).size, lived)
    clues = Clues(lived)
    expect clues.all[..older.size].map(it => (it.act, Int(it.first))) == older
    expect clues.all[..older.size].all(it => it.is_kept and it.skin is none)
    expect clues.all[older.size..] == Clues(alone).all
    expect hidden_needs(lived) == hidden_needs(alone)
    found += older.size
    lost += max(Clues(before).all.size - older.size, 0)
  }

  expect found > 0 and lost > 0
}

test "each mark of either night can be pointed at" {
  clues = Clues(kept_overnight(second_afternoon(seed: each(1..=4))).last_night())
  for index in 0..clues.all.size {
    expect clues.showing.any(it => clues.index_of(it) == index and clues.index_at(it.spot) == index)
  }
}

test "a night that goes the very same way leaves nothing of the kept one to find" {
  again = Night(Outset { evening: first_night.evening, kept: first_night.evening })
  expect Clues(again).all == Clues(first_night).all
}

test "a kept mark is lost under a thing that's set on it" {
  var game = first_afternoon()
  coil = Clues(first_night).all.first_where(it => it.act == :huddle) else panic("there's a coil")
  kept = Clue { ..coil, is_kept: true }
  game.tend(:move(2, Spot { x: 300, y: 600 }))
  expect Clues(kept_overnight(game).last_night()).all.has(kept)
  game.tend(:add(Thing(:shelter, coil.spot)))
  expect game.layout.things.size == 6
  expect not Clues(kept_overnight(game).last_night()).all
    .any(it => it.is_kept and it.first == coil.first)
}

test "a skin that has been collected leaves only an imprint, which the rake can wipe out" {
  var game = tenth_morning([8, 9, 10])
  cast = game.last_night().skin() else panic("it shed")
  game.write(none, "")
  imprints = Clues(kept_overnight(game).last_night()).all.filter(it => it.act == :slough)
  expect imprints.map(it => (it.is_kept, it.skin)) == [(true, none)]

  game.tend(:rake(Stroke { spots: cast.pose + cast.pose.reversed() }))
  expect Clues(kept_overnight(game).last_night()).times(:slough) == 0
}

test "the lens finds a new skin from any point along it, on kept sand too" {
  set_time_limit(2m)
  sheds = sample_sheds(each(Weather.cool, :hot), :half).filter(it => it.skin() is not none)
  expect sheds.size > 1
  for index in 1..sheds.size {
    lived = Night(Outset { evening: sheds[index].evening, kept: sheds[index - 1].evening })
    (clues, cast) = (Clues(lived), lived.skin() else panic("it shed"))
    expect clues.all.filter_map(it => it.skin) == [cast.condition]
    for place in cast.pose {
      expect clues.index_at(place).map(it => clues.all[it])?.skin == cast.condition
    }
  }
}
