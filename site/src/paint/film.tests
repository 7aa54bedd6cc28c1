import ../rules/almanac
import ../rules/habitat { Weather }
import ../rules/night { Evening }
import ../rules/raking { Stroke }
import ../rules/spot { Spot }
import ../support/games { night_of, pass_a_day, tenth_morning }
import ../support/sample_nights { sample_nights }

test "each mark appears under the snake that's drawn, in the frame in which it's made" {
  lived = Night.on_level_sand(almanac.first_evening())
  var made = 0
  for tick in 0..=lived.end() {
    shown = frame(lived, F64(tick))
    body = shown.snake else panic("every frame has the snake")
    for fresh in shown.marks[made..] {
      expect body.links.has(Link { place: fresh.to.point(), lift: 0.0 })
    }

    made = shown.marks.size
  }

  expect made == lived.prints.size
}

test "every frame has the raking at the bottom, and then the prints so far" {
  stroke = Stroke { spots: [Spot { x: 300, y: 100 }, Spot { x: 300, y: 700 }] }
  lived = Night.on_level_sand(Evening { ..almanac.first_evening(), raking: [stroke] })
  for tick in 0..=lived.end() {
    made = lived.prints.filter(it => it.tick <= tick).map(it => it.mark)
    expect frame(lived, F64(tick) + 0.75).marks == stroke.marks() + made
  }
}

test "a mouse is drawn until the snake's head is on it, and only a meal stills its hunger" {
  set_time_limit(2m)
  var meals = 0, left = 0
  for lived in sample_nights(each(Weather.cool, :mild, :hot), :half) {
    mouse = lived.evening.habitat.layout.first(:mouse) else continue
    is_there = List.filled_by(lived.end() + 1, tick => lived.layout_at(tick).things.has(mouse))
    expect is_there.has(false) == (lived.snake_at_dawn().hunger < lived.evening.snake.hunger)
    gone = is_there.find(false) else {
      left += 1
      continue
    }

    meals += 1
    (before, after) = (frame(lived, F64(gone - 1)), frame(lived, F64(gone)))
    expect before.layout.things.has(mouse) and not after.layout.things.has(mouse)
    expect not is_there[gone..].has(true)
    head = (before.snake else panic("every frame has the snake")).links[0]
    expect head.lift == 0.0 and Spot.at(head.place).is_within(mouse.kind.radius, mouse.spot)
  }

  expect meals > 0 and left > 0
}

test "a skin appears under the snake as it works that off, and stays where the morning has it" {
  lived = tenth_morning([8, 9, 10]).last_night()
  cast = lived.skin() else panic("it shed")
  for tick in 0..=lived.end() {
    expect frame(lived, F64(tick)).skin == (if tick < cast.tick { none } else { some(cast) })
  }

  body = frame(lived, F64(cast.tick)).snake else panic("every frame has the snake")
  expect body.links == cast.pose.map(it => Link { place: it.point(), lift: 0.0 })
}

// Whether the snake is drawn dull, and the segments that it has gained.
fn look_at(lived: Night, tick: Int) -> (Bool, Int) {
  body = frame(lived, F64(tick)).snake else panic("every frame has the snake")
  (body.is_dull, body.segments)
}

test "the snake is dull from a shed's first dusk until the skin is off, when a whole one adds a segment" {
  is_whole = each(true, false)
  gained = if is_whole { 1 } else { 0 }
  var played = tenth_morning(if is_whole { [8, 9, 10][..] } else { [9, 10][..] })
  pass_a_day(edit played, 1)
  nights = List.filled_by(played.evenings.size, i => night_of(played, i + 1))
  off = nights[9].skin()?.tick else panic("it shed")
  expect nights.map(it => look_at(it, 0))
    == List.filled(6, (false, 0)) + List.filled(4, (true, 0)) + [(false, gained)]
  expect nights.map(it => look_at(it, it.end()))
    == List.filled(6, (false, 0)) + List.filled(3, (true, 0)) + List.filled(2, (false, gained))
  expect look_at(nights[9], off - 1) == (true, 0) and look_at(nights[9], off) == (false, gained)
}
