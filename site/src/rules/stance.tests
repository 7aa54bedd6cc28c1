const start = Stance { middle: spot.point(200.0, 400.0), axis: 1.0, curl: 0.0 }
const far_east = spot.point(1200.0, 400.0)

test "the body is as long in every posture" {
  pose = Stance { ..start, posture: each(Act.all), curl: each(0.0, 0.45, 1.0) }.pose()
  for joint in 1..joint_count {
    expect (pose[joint].point() - pose[joint - 1].point()).length().is_near(6.0, 1.42)
  }
}

test "strides are parallel, and a faster one is longer and more slanted" {
  (gait, length, angle) =
    each((Act.creep, 24.0, 1.15), (Act.glide, 42.0, 0.95), (Act.dash, 68.0, 0.74))
  first = start.stride(far_east, gait)
  second = first.stride(far_east, gait)
  expect (second.middle.x - first.middle.x).is_near(length, 0.001)
  expect first.axis.is_near(angle, 0.001) and second.axis.is_near(angle, 0.001)
}

test "a track's hook points the way that the snake went" {
  east = start.stride(far_east, :glide).pose()
  west = Stance { ..start, axis: 2.0 }.stride(spot.point(0.0, 400.0), :glide).pose()
  expect east[0].x > east[1].x and west[0].x < west[1].x
}

test "halting strides are long and short by turns" {
  var body = copy start
  for length in [66.0, 18.0, 66.0, 18.0] {
    next = body.stride(far_east, :halt)
    expect (next.middle.x - body.middle.x).is_near(length, 0.001)
    body = next
  }
}
