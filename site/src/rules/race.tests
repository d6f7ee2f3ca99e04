import ./gardener { Gardener }
import ./lump { Lump }
import ./vector { xy }

// It's 16 m long and 90 cm wide.
fn straight() -> Trail {
  var trail = Trail(Lump(18_000_000, 1))
  for _ in 1..200 { _ = trail.extend(0.0) }
  trail
}

fn tidy_house() -> Glasshouse { Glasshouse { ..Glasshouse(:first), props: [] } }

// Dashes home alone, and returns how many ticks that took and what happened.
fn dash_through(edit house: Glasshouse) -> (Int, List<Happening>) {
  trail = straight()
  var race = Race { player: Beetle(:you, trail), rivals: [] }
  var ticks = 0, happenings = List<Happening>()
  while not race.player.is_home() {
    race.move_player(trail, edit house, xy(-1, 0), edit happenings)
    ticks += 1
  }

  (ticks, happenings)
}

fn clear_run() -> Int {
  var house = tidy_house()
  dash_through(edit house).0
}

test "a fainted visitor is a ramp, which saves time" {
  var house = tidy_house()
  _ = house.crowd.faint(2, xy(800, 0), xy(1, 0), 0)
  (ticks, happenings) = dash_through(edit house)
  expect ticks < clear_run() - 10
  expect happenings is [:bounced(:you, 2, _)]
}

test "a hat or a pram in the road costs time, and is kicked away" {
  var house = tidy_house()
  house.props = [Prop { kind: each(:hat(:vicar), :pram(3)), place: xy(800, 5) }]
  (ticks, happenings) = dash_through(edit house)
  expect ticks > clear_run() and happenings is [:bumped(:you, _)]
  expect house.props[0].is_rolling()
}

test "the gardener's boots cost time too" {
  var house = tidy_house()
  house.gardener = Gardener { beat: 800.0 }
  house.tick = 1200
  expect dash_through(edit house).0 > clear_run() + 30
}

test "the player starts last, and moves up for each rival that's passed" {
  var race = Race(straight(), :first)
  expect race.position() == 5
  race.player.to_go = race.rivals[1].to_go - 1
  expect race.position() == 3
  race.rivals[0].to_go = 0
  race.player.to_go = 0
  expect race.position() == 2
}

test "beetles that are side by side push each other apart" {
  var left = Beetle(:you, straight(), lane: -5.0), right = Beetle(:sexton, straight(), lane: 5.0)
  jostle(edit left, edit right)
  expect left.lane < -5.0 and right.lane > 5.0
}
