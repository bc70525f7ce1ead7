fn is_near(a: Point, b: Point) -> Bool { (a - b).length() < 0.001 }

data Sample { x: i16, y: i16, degrees: i16, size: u8 }

fn Sample.at(self) -> Point { point(F64(@x), F64(@y)) }

fn Sample.pose(self) -> Pose {
  Pose { shift: @at(), degrees: F64(@degrees), scale: 0.25 + F64(@size) / 64.0 }
}

test "a pose scales, turns clockwise and then slides" {
  pose = Pose { shift: point(100.0, 10.0), degrees: 90.0, scale: 2.0 }
  expect is_near(pose.apply(point(3.0, 1.0)), point(98.0, 16.0))
}

test "a pose keeps every triangle's shape, and never mirrors it" (
  sample: Sample,
  a: Sample,
  b: Sample,
) {
  pose = sample.pose()
  (u, v) = (pose.apply(a.at()) - pose.shift, pose.apply(b.at()) - pose.shift)
  expect (u - v).length().is_near((a.at() - b.at()).length() * pose.scale, 0.001)
  expect u.cross(v).is_near(a.at().cross(b.at()) * pose.scale * pose.scale, 0.1)
}

test "poses can be joined and undone" (first: Sample, second: Sample, spot: Sample) {
  (a, b, at) = (first.pose(), second.pose(), spot.at())
  expect is_near(b.after(a).apply(at), b.apply(a.apply(at)))
  expect is_near(a.inverse().apply(a.apply(at)), at)
}

expect shortest_turn(350.0) == -10.0
expect shortest_turn(-190.0) == 170.0
