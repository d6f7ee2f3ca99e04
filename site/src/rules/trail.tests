import math { pi }

fn corner() -> Trail {
  var trail = Trail(Lump(72_000, 1))
  _ = trail.extend(0.0)
  _ = trail.extend(pi / 2.0)
  trail
}

test "a distance along the trail follows its corners, and stops at its ends" {
  trail = corner()
  expect trail.length() == 24.0
  expect trail.point_at(12.0) == xy(12, 0)
  expect trail.point_at(20.0).distance_to(xy(16, 4)) < 1e-9
  expect trail.point_at(-5.0) == xy(0, 0) and trail.point_at(99.0) == trail.tip()
}

test "the way home is the way that it came" {
  expect corner().homeward_at(24.0).distance_to(xy(0, -1)) < 1e-9
  expect corner().homeward_at(0.0) == xy(-1, 0)
}

test "a trail ends where its lump does" {
  var trail = corner()
  expect not trail.extend(0.0)
  expect trail == corner()
}
