import ./layout { Kind }

const stone = Thing(:stone, Spot { x: 600, y: 400 })
const beside_stone = Spot { x: 690, y: 400 }
const far_corner = Spot { x: 1200, y: 700 }

fn cool_night(things: [Thing]) -> Habitat {
  Habitat { layout: Layout(things), sky: Sky { weather: :cool, moon: :dark } }
}

test "a stone warms the air a little, and the sand beside it a lot" {
  habitat = cool_night([stone])
  expect habitat.temperature(far_corner) == 2100
  expect habitat.temperature(Spot { x: 760, y: 400 }) == 2550
  expect habitat.temperature(beside_stone) == 3000
}

test "cover that's too close shades a stone" {
  expect cool_night([stone, Thing(:brush, Spot { x: 456, y: 400 })]).temperature(beside_stone)
    == 2300
  expect cool_night([stone, Thing(:brush, Spot { x: 455, y: 400 })]).temperature(beside_stone)
    == 3000
}

test "bark and water cool the sand only on a hot night, and a dry dish never does" {
  damp = Thing(each(Kind.shelter, Kind.dish), stone.spot)
  dry = Thing { kind: :dish, spot: stone.spot }
  sky = Sky { weather: :hot, moon: :dark }
  expect Habitat { layout: Layout([damp]), sky }.temperature(beside_stone) == 2850
  expect Habitat { layout: Layout([dry]), sky }.temperature(beside_stone) == 3100
  expect cool_night([damp]).temperature(beside_stone) == 2000
}

test "brush and the den give cover, and a stone doesn't" {
  brush = Layout([Thing(:brush, stone.spot)])
  expect [690, 760, 810].map(x => exposure(brush, Spot.nearest(x, 400))) == [0, 50, 100]
  expect exposure(Layout([stone]), beside_stone) == 100
  expect exposure(Layout([]), den) == 0
}

test "moss gives no cover, shade, warmth or coolness" {
  sky = Sky { weather: each(Weather.all), moon: :dark }
  (bare, mossy) = (Layout([stone]), Layout([stone, Thing(:moss, beside_stone)]))
  for place in spot.grid(40) {
    expect exposure(mossy, place) == exposure(bare, place)
    expect Habitat { layout: mossy, sky }.temperature(place)
      == Habitat { layout: bare, sky }.temperature(place)
  }
}
