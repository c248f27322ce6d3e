fn rounded(point: Point) -> (F64, F64) { (point.x.round(), point.y.round()) }

test "the dabs are level, a lane apart, and a centimeter is the same everywhere" {
  expect rounded(Layout.wide.pose(2, 0.0).point(0.0, 0.0)) == (430.0, 440.0)
  expect rounded(Layout.wide.pose(3, 0.0).point(0.0, 0.0)) == (566.0, 440.0)
  expect rounded(Layout.wide.pose(0, 0.0).point(10.0, 0.0)) == (158.0, 100.0)
}

test "once it's turned, the first run points right and the second points up" {
  pose = Layout.wide.pose(0, 1.0)
  expect rounded(pose.point(0.0, 0.0)) == (65.0, 228.0)
  expect rounded(pose.point(10.0, 0.0)) == (235.0, 228.0)
  expect rounded(pose.point(0.0, 10.0)) == (65.0, 58.0)
}
