import ../rules/night { Night }
import ../rules/players {
  careful, come_home, fall_off, go_out, greedy, hands_off, hold, is_on_its_back, late_stink,
}
import ../rules/score { tally_of }
import ../rules/vector { xy }

test "a stink is warned while it can still reach the beetles" {
  var game = Game(:first)
  while not game.house.crowd.standing.is_empty() { hold(edit game, greedy(game), 15) }
  while game.stage == :seeping and not is_about_to_snap(game) {
    hold(edit game, xy(3000, 0) - game.place(), 15)
  }

  expect hint(game) == "You’ll snap at 24 cm. Make for the beetles!"
  go_out(edit game, _ => xy(1, 0))
  expect game.stage == :countdown and headline(game) == "You’re a beetle! 3"
}

test "a stink that turns back from the far end snaps at the 24 cm that it was warned of" {
  var game = Game(:first)
  while game.place().x < 3500.0 { hold(edit game, greedy(game), 15) }
  while game.stage == :seeping {
    expect road_width(game) >= 24
    hold(edit game, xy(250, 0) - game.place(), 15)
  }

  expect game.stage == :over(:snapped) and road_width(game) == 24
}

test "wherever a stink turns back, it's never shown under 24 cm, and doesn't snap over that" (
  night: Night,
  turning_point: u8,
) {
  set_time_limit(120s)
  var game = Game(night)
  while game.place().x < F64(night.hall - 300 - 8 * Int(turning_point)) {
    hold(edit game, greedy(game), 15)
  }

  while game.stage == :seeping {
    expect road_width(game) >= 24
    hold(edit game, xy(250, 0) - game.place(), 15)
  }

  if game.stage == :over(:snapped) { expect road_width(game) <= 24 }
}

fn is_told_to_dash(game: Game) -> Bool { hint(game) == "A trot won’t get you home. Dash!" }

test "a late stink that falls off up to three times is never told to dash" {
  var game = late_stink()
  fall_off(edit game, each(0..=3))
  while game.stage is not :over(_) {
    expect not is_told_to_dash(game)
    hold(edit game, none, 1)
  }
}

test "after five falls, a trot is told to dash until the bloom collapses 2 m from home" {
  var game = late_stink()
  fall_off(edit game, 5)
  while game.stage == :racing {
    expect is_told_to_dash(game)
    hold(edit game, none, 1)
  }

  expect game.stage == :over(:collapsed) and tally_of(game) is none and hint(game) == ""
  expect game.race is some(race) and race.player.distance().is_near(200.0, 25.0)
}

test "after five falls, a careful dash clears the hint, and then letting go gets home" {
  var game = late_stink()
  fall_off(edit game, 5)
  expect is_told_to_dash(game)
  while is_told_to_dash(game) { hold(edit game, careful(game), 1) }
  expect game.stage == :racing
  come_home(edit game, hands_off)
  expect game.stage == :over(:home(5))
}

test "the hint to dash outranks the one for going over the edge" {
  (falls, words) = each((0, "Over the edge!"), (5, "A trot won’t"))
  var game = late_stink()
  fall_off(edit game, falls)
  while not is_on_its_back(game) { hold(edit game, xy(0, -1), 1) }
  expect hint(game).starts_with(words)
}

test "however a race has gone, letting go gets an upright beetle home unless it's told to dash" (
  night: Night,
  falls: u8,
  dashes: u8,
) {
  set_time_limit(120s)
  var game = Game(night)
  hold(edit game, xy(-1, 0), 20 * ticks_per_second)
  go_out(edit game, greedy)
  expect game.stage == :countdown and not is_told_to_dash(game)
  fall_off(edit game, falls % 12)
  for _ in 0..dashes % 40 { hold(edit game, careful(game), 15) }
  while game.stage == :racing and is_on_its_back(game) { hold(edit game, none, 1) }
  was_told = is_told_to_dash(game)
  come_home(edit game, hands_off)
  expect was_told or game.stage is :over(:home(_))
}
