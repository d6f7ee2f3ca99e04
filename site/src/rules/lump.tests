test "twice the length is half the width" {
  var lump = Lump(240_000, 30_000)
  expect lump.stretch() and lump.width() == 120.0
  expect lump.stretch() and lump.stretch() and lump.width() == 60.0
}

test "a pinch comes off the whole length of the road" {
  var lump = Lump(240_000, 30_000)
  expect lump.stretch() and lump.stretch() and lump.width() == 80.0
  expect lump.pinch() and lump.width() == 70.0
  expect lump.steps_left() == 5
}

test "a lump that's down to a thread gives no more" {
  var lump = Lump(48_000, 1)
  expect lump.stretch()
  expect not lump.stretch() and not lump.pinch()
  expect lump.width() == 24.0
}

test "every stretch and every pinch leaves a strictly thinner road" (are_pinches: List<Bool>) {
  var lump = Lump(40_000_000, 900_000)
  for is_pinch in are_pinches {
    before = lump.width()
    was_given = if is_pinch { lump.pinch() } else { lump.stretch() }
    expect if was_given { lump.width() < before } else { lump.width() == before }
  }
}
