import ./players { again, careful, greedy, hands_off, homeward, laid, raced, straight }

test "a rematch starts just as the first race did, and the same steering ends it the same way" {
  set_time_limit(120s)
  start = laid(each(Night.all), greedy)
  first = raced(start, careful)
  rematch = each(first.rematch(), rematch_on(first.course)) else panic("there's a course")
  expect rematch.is_rematch and not first.is_rematch
  expect rematch.game == start.game and start.game.stage == :hatching
  expect raced(rematch, careful).game == first.game
}

test "a rematch of a rematch starts there too" {
  start = laid(:first, straight)
  expect again(raced(again(raced(start, hands_off)), homeward)).game == start.game
}

test "a stink that never finds the beetles makes no course" {
  lost = laid(:first, homeward)
  expect lost.game.stage == :over(:collapsed)
  expect lost.rematch() is none and rematch_on(lost.course) is none
}
