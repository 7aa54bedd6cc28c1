import ../rules/almanac
import ../rules/night { Evening }
import ../rules/raking { Stroke }
import ../rules/spot { Spot }

test "each mark appears under the snake that's drawn, in the frame in which it's made" {
  lived = Night(almanac.first_evening())
  var made = 0
  for tick in 0..=lived.end() {
    shown = frame(lived, F64(tick))
    body = shown.snake else panic("every frame has the snake")
    for fresh in shown.marks[made..] {
      expect body.links.has(Link { place: fresh.to.point(), lift: 0.0 })
    }

    made = shown.marks.size
  }

  expect made == lived.prints.size
}

test "every frame has the raking at the bottom, and then the prints so far" {
  stroke = Stroke { spots: [Spot { x: 300, y: 100 }, Spot { x: 300, y: 700 }] }
  lived = Night(Evening { ..almanac.first_evening(), raking: [stroke] })
  for tick in 0..=lived.end() {
    made = lived.prints.filter(it => it.tick <= tick).map(it => it.mark)
    expect frame(lived, F64(tick) + 0.75).marks == stroke.marks() + made
  }
}
