// The second half of a night, in which five beetles run home through the mess.
import ./beetle { Beetle, Breed, crawl, hairs_per_cm, trot, trot_speed }
import ./clutter { Prop }
import ./glasshouse { Glasshouse }
import ./happening { Happening }
import ./night { Night }
import ./ticks { tick_seconds }
import ./trail { Trail }
import ./vector { Vector, toward }
import ./wish { Wish }

const belly_radius = 30.0
const beetle_radius = 13.0
const boots_radius = 48.0

pub data Race { player: Beetle, rivals: List<Beetle> }

// The player starts at the very end of the trail, and the slowest rival starts in front.
pub fn Race.new(trail: Trail, night: Night) -> Race {
  claim result.player.breed == :you and result.rivals.size == 4

  rivals = Breed.all.filter(breed => breed != :you).map(breed => {
    rival = Beetle(breed, trail, lead: 6 * Int(breed), lane: favorite_lane(breed, trail))
    Beetle { ..rival, pace: breed.pace * hunger(night) }
  })

  Race { player: Beetle(:you, trail), rivals }
}

// The share of its breed's pace that a rival runs at.
fn hunger(night: Night) -> F64 { 0.83 + 0.017 * F64(Int(night)) }

// The rivals get hungrier each night.
claim every early: Night {
  every late: Night {
    if early.number() < late.number() { 0.0 < hunger(early) < hunger(late) < 1.0 }
  }
}

// The player's position, from 1. A rival that's already home stays ahead.
pub fn Race.position(self) -> Int {
  1 + @rivals.count(rival => rival.is_home() or rival.to_go < @player.to_go)
}

// Those that are home go by their times, and the rest by how far they have to go. The sort is
// stable, so a dead heat goes to the player, and then by the order of the breeds.
pub fn Race.standings(self) -> List<Beetle> {
  claim is_permutation(result, [@player] + @rivals)
  claim every i in 1..result.size {
    (ahead, behind) = (result[i - 1], result[i])
    ahead.to_go < behind.to_go or (ahead.to_go == behind.to_go and ahead.ticks <= behind.ticks)
  }

  ([@player] + @rivals).sorted_by(runner => (runner.to_go, runner.ticks))
}

pub fn Race.move_player(
  edit self,
  trail: Trail,
  edit house: Glasshouse,
  wish: Wish,
  edit happenings: List<Happening>,
) {
  scuttle(edit @player, trail, edit house, wish, edit happenings)
}

pub fn Race.move_rivals(
  edit self,
  trail: Trail,
  edit house: Glasshouse,
  edit happenings: List<Happening>,
) {
  claim @player.to_go == old @player.to_go and @player.tumble == old @player.tumble
  claim identical(house.crowd, old house.crowd)

  // No rival is ever stuck either, or skips ahead.
  claim @rivals.size == old @rivals.size
  claim every i, rival in old @rivals {
    rival.to_go - 10 * hairs_per_cm <= @rivals[i].to_go <= max(rival.to_go - crawl, 0)
  }

  for edit rival in @rivals {
    if rival.is_home() { continue }
    scuttle(edit rival, trail, edit house, rival_wish(rival, trail), edit happenings)
    jostle(edit @player, edit rival)
  }

  for later in 1..@rivals.size {
    for earlier in 0..later { jostle(edit @rivals[..later][earlier], edit @rivals[later]) }
  }
}

fn favorite_lane(breed: Breed, trail: Trail) -> F64 {
  trail.lump.width() * (if Int(breed) % 2 == 0 { 0.22 } else { -0.22 })
}

// A rival weaves a little. It eases off near the edge, except in the stretches where it's
// daydreaming.
fn rival_wish(rival: Beetle, trail: Trail) -> Wish {
  is_daydreaming = rival.breed != :sexton and (rival.to_go / 40_000 + Int(rival.breed)) % 6 == 0
  if rival.lane.abs() > trail.lump.width() * 0.42 and not is_daydreaming { return none }
  ahead = rival.distance() - 55.0
  lane = favorite_lane(rival.breed, trail) * (ahead / 260.0 + F64(Int(rival.breed))).cos()
  trail.point_at(ahead) + trail.homeward_at(ahead).sideways() * lane - rival.place(trail)
}

spec fn is_over_a_belly(runner: Beetle, trail: Trail, house: Glasshouse) -> Bool {
  any body in house.crowd.fallen { body.belly.distance_to(runner.place(trail)) < 30.0 }
}

fn scuttle(
  edit runner: Beetle,
  trail: Trail,
  edit house: Glasshouse,
  wish: Wish,
  edit happenings: List<Happening>,
) {
  claim 0 <= runner.to_go <= max(old runner.to_go - crawl, 0)
  claim if wish is none and old runner.tumble == 0 {
    runner.tumble == 0 and runner.to_go <= max(old runner.to_go - trot, 0)
  }

  claim identical(house.crowd, old house.crowd)

  // Every fainted visitor is a ramp, whoever they are, and nothing else is.
  claim if is_over_a_belly(runner, trail, house) and runner.tumble == 0 and runner.to_go > 0 {
    runner.flight > 0
  }

  claim if old runner.flight == 0 and runner.flight > 0 { is_over_a_belly(runner, trail, house) }

  was_upright = runner.tumble == 0
  runner.run(trail, wish, house.wind_at(runner.place(trail)))
  place = runner.place(trail)
  if was_upright and runner.tumble > 0 { happenings.push(:tumbled(runner.breed, place)) }
  if not runner.is_on_its_feet() { return }

  if house.crowd.fallen.first_where(it => it.belly.distance_to(place) < belly_radius)
      is some(body) {
    runner.bounce(trail)
    happenings.push(:bounced(runner.breed, body.visitor.ticket, place))
    return
  }

  loss = if is_underfoot(place, house) {
    1.0
  } else {
    kick_aside(edit house.props, place, toward(runner.heading))
  }

  if loss > 0.0 and runner.speed > trot_speed + 30.0 {
    happenings.push(:bumped(runner.breed, place))
  }

  runner.slow(loss)
}

fn is_underfoot(place: Vector, house: Glasshouse) -> Bool {
  gardener = house.gardener else return false
  gardener.place(house.tick).distance_to(place) < boots_radius
}

// Sends any hat or pram that's in the way rolling, and returns the share of speed that costs.
fn kick_aside(edit props: List<Prop>, place: Vector, heading: Vector) -> F64 {
  for edit prop in props {
    away = prop.place - place
    aside = heading.sideways() * (if away.dot(heading.sideways()) < 0.0 { -1.0 } else { 1.0 })
    is_leaving = prop.velocity.dot(aside) > 150.0
    if away.length() > prop.radius() + beetle_radius or is_leaving { continue }
    prop.velocity = aside * 260.0 + heading * 120.0
    return if prop.kind is :pram(_) { 1.0 } else { 0.5 }
  }

  0.0
}

// Two beetles that are side by side shoulder each other apart.
fn jostle(edit one: Beetle, edit other: Beetle) {
  if not one.is_on_its_feet() or not other.is_on_its_feet() { return }
  gap = one.lane - other.lane
  if (one.distance() - other.distance()).abs() > 34.0 or gap.abs() > 2.0 * beetle_radius { return }
  push = (if gap < 0.0 { -80.0 } else { 80.0 }) * tick_seconds
  one.lane += push
  other.lane -= push
}
