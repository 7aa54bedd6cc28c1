fn at(x: Int) -> Spot { Spot { x, y: 100 } }

test "the rake's marks are in the order of its pulls, with none between two strokes" {
  strokes = [Stroke { spots: [at(300), at(200), at(100)] }, Stroke { spots: [at(150), at(250)] }]
  expect marks_of(strokes).map(it => (it.from, it.to))
    == [(at(300), at(200)), (at(200), at(100)), (at(150), at(250))]
}

test "a rake that has hardly moved leaves no mark" {
  var stroke = Stroke { spots: [] }
  for x in [100, 115, 116] {
    expect stroke.marks().is_empty()
    stroke.pull(at(x))
  }

  expect stroke.spots == [at(100), at(116)]
}
