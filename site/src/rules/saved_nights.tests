// A saved night is worked out again for its replay. So a change that fails one of these would also
// rewrite the nights in people's journals. Give the saved game a new key before changing a number.
import ./act { Act }
import ./habitat { Moon, Weather }
import ./night { Night }
import ./sample_nights { sample_nights }

// All that a replay shows of a night: the body, the gauges, the things and the sand.
fn facts_of(lived: Night) -> List<Int> {
  var facts = List<Int>()
  for step in lived.steps {
    facts += [Int(step.act), step.minute]
    facts += [step.snake.heat, step.snake.thirst, step.snake.hunger, step.snake.fear]
    for joint in step.pose { facts += [joint.x, joint.y] }
  }

  for thing in lived.layout_at(lived.end()).things { facts += [Int(thing.kind), thing.water] }
  for print in lived.prints { facts.push(print.tick) }
  for mark in lived.sand_at(lived.end()) {
    facts += [mark.from.x, mark.from.y, mark.to.x, mark.to.y]
    facts += [mark.radius, mark.depth, Int(mark.texture)]
  }

  facts
}

fn checksum(weather: Weather, moon: Moon) -> Int {
  var sum = 0
  for lived in sample_nights(weather, moon) {
    for fact in facts_of(lived) { sum = (sum * 8191 + fact) % 1_000_000_007 }
  }

  sum
}

test checksum {
  :bitter, :dark => 177559335
  :bitter, :half => 899130149
  :bitter, :full => 71077538
  :cool, :dark   => 329214888
  :cool, :half   => 609886176
  :cool, :full   => 855088528
  :mild, :dark   => 273370142
  :mild, :half   => 931463327
  :mild, :full   => 302040741
  :hot, :dark    => 829437541
  :hot, :half    => 40434544
  :hot, :full    => 193155342
}

test "the pinned nights have each thing that the snake can do, many times over" {
  set_time_limit(2m)
  var nights_with = List.filled(Act.all.size, 0)
  for weather in Weather.all {
    for lived in sample_nights(weather, :full) {
      for doing in Act.all.filter(it => lived.times(it) > 0) { nights_with[Int(doing)] += 1 }
    }
  }

  expect nights_with.all(it => it >= 5)
}
