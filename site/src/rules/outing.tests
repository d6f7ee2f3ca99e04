import ./crowd { Crowd }
import ./clutter { park_prams }
import ./garden { Fan }
import ./gardener { Gardener }
import ./lump { Lump }
import ./vector { xy }
import ./visitor { Visitor, Who }

data Hall {
  outing: Outing = Outing {},
  trail: Trail,
  house: Glasshouse,
  happenings: List<Happening> = [],
}

// A hall with no beds, and with these people's noses on the straight line out of the flower.
fn hall_with(people: [Who], crumbs: Int = 48_000_000) -> Hall {
  queue = List.filled_by(people.size, i => {
    Visitor { ticket: i, who: people[i], place: xy(300.0 + 200.0 * F64(i), people[i].height) }
  })

  var house = Glasshouse { ..Glasshouse(:first), props: park_prams(queue), crowd: Crowd(queue) }
  house.garden.beds = []
  Hall { trail: Trail(Lump(crumbs, 1_000_000)), house }
}

fn Hall.move_visitor(edit self, ticket: Int, shift: Vector) {
  var queue = copy @house.crowd.standing
  queue[ticket].place += shift
  @house.crowd = Crowd(queue)
}

fn Hall.drift(edit self, seconds: Int, wish: Wish = Vector { x: 1.0 }) -> Progress {
  for _ in 0..seconds * ticks_per_second {
    @house.advance(edit @happenings)
    progress = @outing.advance(edit @trail, edit @house, wish, edit @happenings)
    if progress != :searching { return progress }
  }

  :searching
}

test "an untouched stink finds the beetles with the widest road" {
  var hall = hall_with([])
  expect hall.drift(30) == :found_beetles
  expect hall.trail.length() == 4000.0 and hall.trail.lump.width() == 96.0
}

test "each nose gives a burst of speed, loses a hat, and takes 2 cm off the road" {
  var plain = hall_with([]), greedy = hall_with([:vicar, :aunt])
  _ = plain.drift(3)
  _ = greedy.drift(3)
  expect greedy.trail.length() > plain.trail.length() + 150.0
  expect width_in_prospect(greedy.trail, greedy.house).is_near(92.0, 0.001)
  expect greedy.drift(30) == :found_beetles
  expect greedy.trail.lump.width() == 92.0 and greedy.outing.longest_chain == 2
  expect greedy.house.props.map(prop => prop.kind) == [:hat(:vicar), :hat(:aunt)]
  expect greedy.house.props.all(hat => hat.rolled > 150.0 and not hat.is_rolling())
}

test "a pram stays put until its nanny faints" {
  var hall = hall_with([:nanny])
  _ = hall.drift(1)
  expect hall.house.props[0].rolled == 0.0
  _ = hall.drift(5)
  expect hall.house.props[0].rolled > 600.0
  expect hall.happenings.count(it => it is :pram_loose(_)) == 1
}

test "a nanny lets go of her own pram, and no other" {
  var hall = hall_with([:nanny, :nanny])
  hall.move_visitor(0, xy(0, 250))
  _ = hall.drift(3)
  expect hall.house.props[..2].map(pram => pram.is_rolling()) == [false, true]
}

test "a chain is broken by a gap in the queue, and the longest is remembered" {
  var hall = hall_with(List.filled(5, Who.vicar))

  // A burst covers 4 m in the 1.6 seconds that are allowed. These gaps are 2, 3.8, 4.2 and 2 m.
  hall.move_visitor(2, xy(180, 0))
  hall.move_visitor(3, xy(400, 0))
  hall.move_visitor(4, xy(400, 0))
  _ = hall.drift(10)
  chains =
    hall.happenings.filter_map(it => if it is :fainted(_, chain) { some(chain) } else { none })
  expect chains == [1, 2, 3, 1, 2] and hall.outing.longest_chain == 3
}

test "the stink elbows aside someone whose nose it misses" {
  var hall = hall_with([])
  hall.house.crowd = Crowd([Visitor { ticket: 0, who: :vicar, place: xy(300, 20) }])
  _ = hall.drift(3)
  expect hall.house.crowd.standing[0].place.y < 0.0
}

test "a lump that's just enough for the hall gets there, and one crumb less snaps at once" {
  (crumbs, ending, length) =
    each((12_000_000, Progress.found_beetles, 4000.0), (11_999_999, :snapped, 8.0))
  var hall = hall_with([], crumbs: crumbs)
  expect hall.drift(30) == ending and hall.trail.length() == length
}

test "a stink with no pinch to spare goes unnoticed" {
  var hall = hall_with([:vicar], crumbs: 1_200_000)
  expect width_in_prospect(hall.trail, hall.house) == 2.4
  hall.house.garden.length = 400.0
  expect hall.drift(30) == :found_beetles
  expect hall.trail.length() == 400.0 and hall.house.crowd.fallen.is_empty()
}

test "the gardener notices nothing, even with the stink up his nose" {
  var hall = hall_with([])
  gardener = Gardener { beat: 250.0 }
  hall.house.gardener = gardener
  _ = hall.drift(1)
  expect hall.trail.tip().distance_to(gardener.nose(hall.house.tick)) < 70.0
  _ = hall.drift(1)
  expect hall.trail.lump.pinched == 0
    and hall.outing.stink.burst == 0.0
    and hall.happenings.is_empty()
}

test "the gardener's sneeze blows the stink off its line" {
  var hall = hall_with([])
  hall.house.gardener = Gardener { beat: 600.0 }
  _ = hall.drift(4)
  expect hall.happenings.count(it => it is :sneezed(_)) == 1
  expect hall.trail.tip().y < -30.0
}

test "a fan blows the stink off its line the way that it spins, steered or not" {
  spin = each(1.0, -1.0)
  var hall = hall_with([])
  hall.house.garden.fans = [Fan { center: xy(560, 0), spin }]
  _ = hall.drift(3, wish: each<Wish>(xy(1, 0), none))
  expect hall.trail.tip().y * spin < -60.0
}
