const stone = Thing(:stone, Spot { x: 640, y: 400 })
const dish = Thing(:dish, Spot { x: 900, y: 400 })

test "things may touch, but not overlap" {
  var layout = Layout([stone, dish])
  layout.move(1, Spot { x: 729, y: 400 })
  expect layout.things == [stone, dish]
  layout.move(1, Spot { x: 730, y: 400 })
  expect layout.things[1].spot.x == 730
}

test "a thing isn't in its own way" {
  var layout = Layout([stone])
  layout.move(0, Spot { x: 641, y: 400 })
  expect layout.things[0].spot.x == 641
}

test "nothing goes on the den or against a wall" {
  (x, y) = each((200, 400), (89, 100), (1191, 400), (640, 89), (640, 711))
  expect not Layout([]).has_room(Thing(:stone, Spot { x, y }))
}

test "the whole stock fits, and no more can be added" {
  var layout = Layout([])
  for kind in Kind.all {
    for count in 0..=kind.stock {
      place = layout.free_spot(kind) else panic("there's room")
      expect layout.add(Thing(kind, place)) == (count < kind.stock)
    }
  }

  expect layout.things.size == 13
}

test "a dish holds between none and three nights of water" {
  var layout = Layout([stone, dish])
  layout.change_water(-2)
  expect layout.things[1].water == 1
  layout.change_water(-2)
  expect layout.things[1].water == 0
  layout.change_water(9)
  expect layout.things == [stone, dish]
}
