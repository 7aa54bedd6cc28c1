import ./almanac
import ./game { Game }
import ./layout { Thing }
import ./spot { Spot }

pub const mouse = Thing(:mouse, Spot { x: 390, y: 290 })
pub const moss = Thing(:moss, Spot { x: 690, y: 500 })

// What a keeper who has learned the snake's ways sets out, on a given night.
fn good_things(night: Size) -> List<Thing> {
  var things: List<Thing> = [
    Thing(:brush, Spot { x: 300, y: 400 }),
    Thing(:shelter, Spot { x: 520, y: 210 }),
    Thing(:shelter, Spot { x: 560, y: 590 }),
    Thing(:brush, Spot { x: 800, y: 400 }),
    Thing(:stone, Spot { x: 560, y: 400 }),
    Thing(:dish, Spot { x: 340, y: 540 }),
  ]
  if almanac.sky(night).weather == :bitter { things.push(Thing(:stone, Spot { x: 740, y: 230 })) }
  if night % 3 == 2 { things.push(mouse) }
  things
}

pub fn care_well(edit game: Game) {
  for _ in 0..game.layout.things.size { game.tend(:remove(0)) }
  for thing in good_things(game.evenings.size) { game.tend(:add(thing)) }
}
