import math { tau }
import random
import ./vector { toward, xy }

fn is_in_the_hall(place: Vector, night: Night) -> Bool {
  500.0 < place.x < F64(night.hall) - 500.0 and place.y.abs() < 200.0
}

test "every fan hangs over the way to the beetles, and they blow in turn one way and the other" {
  night = each(Night.third, :fourth, :fifth, :sixth)
  house = Glasshouse(night)
  for i, fan in house.garden.fans {
    expect is_in_the_hall(fan.center, night)
    expect house.wind_at(fan.center + xy(100, 0)).distance_to(xy(0, [1.0, -1.0][i % 2])) < 1e-9
    expect house.wind_at(fan.center + xy(240, 0)) == xy(0, 0)
  }
}

test "the gardener paces the hall all night, and sneezes every three seconds" {
  night = each(Night.fourth, :fifth, :sixth)
  var house = Glasshouse(night), happenings = List<Happening>()
  for _ in 0..60 * 120 { house.advance(edit happenings) }
  sneezes = happenings.filter_map(it => if it is :sneezed(place) { some(place) } else { none })
  expect sneezes.size == 20 and sneezes.all(place => is_in_the_hall(place, night))
  expect sneezes.any(place => place.distance_to(sneezes[0]) > 300.0)
}

test "a sneeze blows away from his nose for half a second, and carries three meters" {
  (tick, gust) = each((0, 0.0), (359, 0.0), (360, 1.6), (419, 1.6), (420, 0.0))
  gardener = Gardener { beat: 2000.0 }
  house = Glasshouse { ..Glasshouse(:first), gardener, tick }
  expect house.wind_at(gardener.nose(tick) + xy(290, 0)) == xy(gust, 0)
  expect house.wind_at(gardener.nose(tick) + xy(310, 0)) == xy(0, 0)
}

test "each nanny has a pram parked beside her" {
  night = each(Night.all)
  house = Glasshouse(night)
  expect house.props.size == night.prams
  for nanny in house.crowd.standing.filter(visitor => visitor.who == :nanny) {
    expect house.props.any(
      it => it.kind == :pram(nanny.ticket) and it.place.distance_to(nanny.place) < 100.0
    )
  }
}

// How many of those who are standing move in the next five seconds.
fn number_moved(take house: Glasshouse) -> Int {
  places = house.crowd.standing.map(visitor => visitor.place)
  var happenings = List<Happening>()
  for _ in 0..5 * 120 { house.advance(edit happenings) }
  house.crowd.standing.count(visitor => not places.has(visitor.place))
}

test "the queue stands still until someone faints, and then all of it buckles" {
  night = each(Night.all)
  var house = Glasshouse(night)
  expect number_moved(house) == 0
  _ = house.crowd.faint(0, xy(600, 0), xy(1, 0), 0)
  expect number_moved(house) == night.visitors - 1
}

test "a runaway pram barges through the queue" {
  var house = Glasshouse(:first)
  house.props[0].velocity = xy(250, 0)
  expect number_moved(house) > 0
}

// These figures are measured from the art.
fn rests_on_floor(prop: Prop, garden: Garden) -> Bool {
  not prop.is_rolling()
    and -365.0 < prop.place.y < 425.0
    and 195.0 < prop.place.x < garden.length - 65.0
    and garden.beds.all(bed => bed.center.distance_to(prop.place) > 80.0)
}

test "every pram is parked on the floor" {
  house = Glasshouse(each(Night.all))
  expect house.props.all(pram => rests_on_floor(pram, house.garden))
}

test "from anywhere in the set, a hat or a pram that's sent any way comes to rest on the floor" (
  night: Night,
  is_pram: Bool,
  seed: u32,
) {
  var house = Glasshouse { ..Glasshouse(night), crowd: Crowd([]) }
  var luck = random.new(seed), happenings = List<Happening>()
  garden = copy house.garden
  anywhere = xy(luck.float() * (garden.length + 300.0), luck.float() * 1000.0 - 500.0)
  in_a_bed = garden.beds[luck.below(garden.beds.size)].center + toward(luck.float() * tau) * 30.0
  house.props = []
  for place in [anywhere, in_a_bed, xy(100, anywhere.y), xy(garden.length, anywhere.y)] {
    velocity = toward(luck.float() * tau) * (7.0 + luck.float() * 330.0)
    house.props.push(Prop { kind: if is_pram { :pram(3) } else { :hat(:vicar) }, place, velocity })
  }

  while house.tick < 120 * 120 and house.props.any(prop => prop.is_rolling()) {
    house.advance(edit happenings)
  }

  expect house.props.filter(prop => not rests_on_floor(prop, garden)) == []
}
