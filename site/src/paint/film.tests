import ../rules/almanac

test "each mark appears under the snake that's drawn, in the frame in which it's made" {
  lived = Night(almanac.first_evening())
  var made = 0
  for tick in 0..=lived.end() {
    shown = frame(lived, F64(tick))
    body = shown.snake else panic("every frame has the snake")
    for fresh in shown.marks[made..] {
      expect body.links.has(Link { place: fresh.to.point(), lift: 0.0 })
    }

    made = shown.marks.size
  }

  expect made == lived.prints.size
}
