import ./crowd { Crowd }
import ./garden { Fan }
import ./gardener { Gardener }
import ./lump { Lump }
import ./vector { xy }
import ./visitor { Visitor, Who }

// It's 16 m long and 90 cm wide.
fn straight_road() -> Trail {
  var trail = Trail(Lump(18_000_000, 1))
  for _ in 1..200 { _ = trail.extend(0.0) }
  trail
}

fn tidy_house() -> Glasshouse { Glasshouse { ..Glasshouse(:first), props: [] } }

// Dashes home alone, and returns how many ticks that took and what happened.
fn dash_through(edit house: Glasshouse) -> (Int, List<Happening>) {
  trail = straight_road()
  var race = Race { player: Beetle(:you, trail), rivals: [] }
  var ticks = 0, happenings = List<Happening>()
  while not race.player.is_home() {
    race.move_player(trail, edit house, xy(-1, 0), edit happenings)
    ticks += 1
  }

  (ticks, happenings)
}

fn clear_run() -> Int {
  var house = tidy_house()
  dash_through(edit house).0
}

test "a fainted visitor is a ramp, which saves time" {
  var house = tidy_house()
  _ = house.crowd.faint(2, xy(800, 0), xy(1, 0), 0)
  (ticks, happenings) = dash_through(edit house)
  expect ticks < clear_run() - 10
  expect happenings is [:bounced(:you, 2, _)]
}

// These people lie along the road, 4 m apart.
fn strewn_with(people: [Who]) -> Glasshouse {
  var crowd =
    Crowd(List.filled_by(people.size, i => Visitor { ticket: i, who: people[i], place: xy(0, 0) }))
  for i in 0..people.size { _ = crowd.faint(0, xy(400.0 * F64(i + 1), 0), xy(1, 0), 0) }
  Glasshouse { ..tidy_house(), crowd }
}

test "every belly on the road gives one bounce and saves time, whoever's it is" {
  who = each(Who.all)
  var house = strewn_with([who, who, who])
  (ticks, happenings) = dash_through(edit house)
  expect ticks < clear_run() - 30
  expect happenings is [:bounced(:you, 2, _), :bounced(:you, 1, _), :bounced(:you, 0, _)]
}

test "a belly is a ramp for every rival, and for a beetle that's only trotting" {
  trail = straight_road()
  var house = strewn_with([:nanny]), race = Race(trail, :first), happenings = List<Happening>()
  while not race.player.is_home() {
    race.move_player(trail, edit house, none, edit happenings)
    race.move_rivals(trail, edit house, edit happenings)
  }

  for breed in Breed.all {
    expect happenings.count(it => it is :bounced(jumper, 0, _) and jumper == breed) == 1
  }
}

test "a bounce carries a beetle over a hat" {
  var house = strewn_with([:vicar])
  house.props = [Prop { kind: :hat(:vicar), place: xy(320, 0) }]
  expect dash_through(edit house).1 is [:bounced(:you, 0, _)]
  expect not house.props[0].is_rolling()
}

test "a hat or a pram in the road costs time, and is kicked away" {
  var house = tidy_house()
  house.props = [Prop { kind: each(:hat(:vicar), :pram(3)), place: xy(800, 5) }]
  (ticks, happenings) = dash_through(edit house)
  expect ticks > clear_run() and happenings is [:bumped(:you, _)]
  expect house.props[0].is_rolling()
}

test "a pram costs more time than a hat" {
  var hat = tidy_house(), pram = tidy_house()
  hat.props = [Prop { kind: :hat(:vicar), place: xy(800, 5) }]
  pram.props = [Prop { kind: :pram(3), place: xy(800, 5) }]
  expect dash_through(edit pram).0 > dash_through(edit hat).0
}

test "the gardener's boots cost time too" {
  var house = tidy_house()
  house.gardener = Gardener { beat: 800.0 }
  house.tick = 1200
  expect dash_through(edit house).0 > clear_run() + 30
}

test "a fan blows a dashing beetle across the road, but not a trotting one" {
  (spin, wish) = (each(1.0, -1.0), each<Wish>(xy(-1, 0), none))
  trail = straight_road()
  var house = tidy_house(), race = Race(trail, :first), happenings = List<Happening>()
  house.garden.fans = [Fan { center: xy(800, 0), spin }]
  while race.player.distance() > 850.0 {
    race.move_player(trail, edit house, wish, edit happenings)
  }

  blown = race.player.place(trail).y * spin
  expect if wish is none { blown == 0.0 } else { blown > 10.0 }
}

test "the player starts last, and moves up for each rival that's passed" {
  var race = Race(straight_road(), :first)
  expect race.position() == 5
  race.player.to_go = race.rivals[1].to_go - 1
  expect race.position() == 3
  race.rivals[0].to_go = 0
  race.player.to_go = 0
  expect race.position() == 2
}

// The tick on which each rival gets home along a clear road.
fn rivals_times(night: Night) -> List<Int> {
  trail = straight_road()
  var house = tidy_house(), race = Race(trail, night), happenings = List<Happening>()
  var times = List.filled(race.rivals.size, 0)
  while race.rivals.any(rival => not rival.is_home()) {
    for i, rival in race.rivals {
      if not rival.is_home() { times[i] += 1 }
    }

    race.move_rivals(trail, edit house, edit happenings)
  }

  times
}

test "on the same road, every rival is home sooner than it was the night before" {
  night = each(1..6)
  (before, now) = (rivals_times(Night.all[night - 1]), rivals_times(Night.all[night]))
  for rival in 0..4 { expect now[rival] < before[rival] }
}

test "on a clear road, a dash beats every rival and a trot beats none" {
  expect rivals_times(each(Night.all)).all(ticks => clear_run() < ticks < 1067)
}

test "beetles that are side by side push each other apart" {
  var left = Beetle(:you, straight_road(), lane: -5.0)
  var right = Beetle(:sexton, straight_road(), lane: 5.0)
  jostle(edit left, edit right)
  expect left.lane < -5.0 and right.lane > 5.0
}

test "in a race, a rival shoulders the player and the other rivals" {
  trail = straight_road()
  var house = tidy_house(), happenings = List<Happening>()
  var race = Race {
    player: Beetle(:you, trail, lane: -5.0),
    rivals: [
      Beetle(:sexton, trail, lane: 5.0),
      Beetle(:mortimer, trail, lead: 50, lane: -5.0),
      Beetle(:rancida, trail, lead: 50, lane: 5.0),
    ],
  }

  race.move_rivals(trail, edit house, edit happenings)
  expect race.player.lane < -5.5 and race.rivals.all(rival => rival.lane.abs() > 5.5)
}

test "the standings go by time, then by distance, and in a dead heat by name" {
  // Each beetle's distance to go and its ticks, from You to Old Giblet.
  (figures, order) = each(
    ([(0, 90), (0, 90), (0, 80), (0, 80), (5, 89)], "mortimer rancida you sexton old_giblet"),
    ([(0, 90), (7, 89), (6, 89), (7, 89), (0, 89)], "old_giblet you mortimer sexton rancida"),
  )

  runners = Breed.all.map(breed => {
    (to_go, ticks) = figures[Int(breed)]
    Beetle { ..Beetle(breed, straight_road()), to_go, ticks }
  })

  race = Race { player: runners[0], rivals: runners[1..] }
  expect race.standings().map(it => it.breed.name).join(" ") == order
}
