import ./layout { Thing }

// The body points north, with its head at y = 300 and its tail at y = 444.
fn upright(x: Int) -> Step {
  Step { pose: List.filled_by(joint_count, joint => Spot.nearest(x, 300 + 6 * joint)), act: :glide }
}

const eastward: Steps = [upright(500), upright(540), upright(580)]

test "the head goes first, and the rest of the body follows" {
  expect joint_at(eastward, 8, 0)
    == Joint { spot: Spot { x: 520, y: 300 }, is_lifted: true, step: 0 }
  expect joint_at(eastward, 24, 0).lies_at(Spot { x: 580, y: 300 })
  expect joint_at(eastward, 24, 12).lies_at(Spot { x: 540, y: 372 })
  expect joint_at(eastward, 24, 24).lies_at(Spot { x: 500, y: 444 })
  expect joint_at(eastward, last_tick(eastward), 24).lies_at(Spot { x: 580, y: 444 })
}

test "each step leaves one whole track, with nothing in between" {
  prints = prints_of(eastward, Layout([]))
  expect prints.size == 50
  for step in 1..=2 {
    expect prints.filter(it => it.step == step).map(it => it.mark.to) == eastward[step].pose
  }

  expect prints.all(it => it.mark.from.x == it.mark.to.x)
}

test "lying still leaves nothing new" {
  expect prints_of([upright(500), upright(500)], Layout([])).is_empty()
}

test "a stone takes no prints" {
  layout = Layout([Thing(:stone, Spot { x: 540, y: 300 })])
  prints = prints_of([upright(500), upright(540)], layout)
  expect prints.size == 16 and prints[0].mark.to == Spot { x: 540, y: 354 }
}

test "a throw is too long if even one joint goes 216 grains" {
  expect is_one_throw(upright(500).pose, upright(715).pose)
  (from, joint) = (upright(500).pose, each(0, 12, 24))
  var to = copy from
  to[joint].x = 716
  expect not is_one_throw(from, to)
}
