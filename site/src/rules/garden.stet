// What's bolted down in the glasshouse: its walls, its carpet, its beds and its ceiling fans.
import math { pi }
import ./night { Night }
import ./vector { Vector, xy }

// The stink turns back once it's this far from the middle of the hall.
pub const half_depth = 330.0

pub const wall_foot = -410.0
pub const fan_radius = 230.0

// The stink starts to go round a bed from here, since it needs room to turn.
const bed_berth = 150.0

// Where the open floor ends.
const floor_back = wall_foot + 50.0
const floor_front = 420.0
const flower_clearance = 200.0
const compost_clearance = 70.0
const bed_clearance = 90.0

// A round bed with one tall plant in it.
pub data Bed { center: Vector, plant: Plant }
pub type Plant = palm | cactus | fern

// `spin` is 1 for a fan that turns clockwise, and -1 for one that turns the other way.
pub data Fan { center: Vector, spin: F64 }

// The carpet that the queue stands on. It swings from side to side, once in each `bend`.
pub data Carpet { bend: F64, swing: F64 }

pub data Garden { length: F64, carpet: Carpet, beds: List<Bed>, fans: List<Fan> }

pub fn Carpet.at(self, x: F64) -> Vector { xy(x, 60.0 + @swing * (x / @bend * pi).sin()) }

pub fn Garden.new(night: Night) -> Garden {
  length = F64(night.hall)
  side = if night.number() % 2 == 1 { 1.0 } else { -1.0 }
  lateness = F64(Int(night))
  carpet = Carpet { bend: 760.0 - 30.0 * lateness, swing: side * (150.0 + 11.0 * lateness) }
  Garden { length, carpet, beds: plant_beds(carpet, night), fans: hang_fans(length, night.fans) }
}

// There's a bed inside each bend of the carpet but the first, which is left clear for setting off.
fn plant_beds(carpet: Carpet, night: Night) -> List<Bed> {
  count = (F64(night.hall) / carpet.bend - 1.0).to_int_clamped(0, 99)
  List.filled_by(count, i => {
    crest = carpet.at((F64(i) + 1.5) * carpet.bend)
    plant = Plant.all[(i + Int(night)) % Plant.all.size]
    Bed { center: xy(crest.x, if crest.y > 60.0 { -140.0 } else { 190.0 }), plant }
  })
}

fn hang_fans(length: F64, count: Int) -> List<Fan> {
  List.filled_by(count, i => {
    spin = if i % 2 == 0 { 1.0 } else { -1.0 }
    Fan { center: xy(length * F64(i + 1) / F64(count + 1), -50.0 * spin), spin }
  })
}

// The fans' draught at a place. It swirls round each fan, and its length is at most 1.
pub fn Garden.draught_at(self, place: Vector) -> Vector {
  fan = @fans.first_where(it => it.center.distance_to(place) < fan_radius) else return Vector {}
  outward = place - fan.center
  strength = min(3.0 * (1.0 - outward.length() / fan_radius), 1.0)
  outward.unit().sideways() * (fan.spin * strength)
}

// The open floor is clear of the back wall and its pots, the leaves in front, the flower, the
// compost and the beds.
pub spec fn is_floor(garden: Garden, place: Vector) -> Bool {
  wall_foot + 50.0 <= place.y <= 420.0
    and 200.0 <= place.x <= garden.length - 70.0
    and not any bed in garden.beds { bed.center.distance_to(place) < 90.0 }
}

// The way to the open floor, or none from a place that's on it.
pub fn Garden.way_to_floor(self, place: Vector) -> Vector? {
  claim (result is none) == is_floor(self, place)

  if not (floor_back <= place.y <= floor_front) {
    return if place.y < 0.0 { xy(0, 1) } else { xy(0, -1) }
  }

  if not (flower_clearance <= place.x <= @length - compost_clearance) {
    return if place.x < flower_clearance { xy(1, 0) } else { xy(-1, 0) }
  }

  bed = try @beds.first_where(it => it.center.distance_to(place) < bed_clearance)
  if place.y < bed.center.y { xy(0, -1) } else { xy(0, 1) }
}

// The nearest direction to `wish` that doesn't lead into the glass or a bed.
pub fn Garden.way_round(self, place: Vector, heading: Vector, wish: Vector) -> Vector {
  var way = wish
  for bed in @beds {
    outward = place - bed.center
    if outward.length() < bed_berth { way = glance(way, heading, outward.unit()) }
  }

  inside = xy(max(place.x, 160.0), place.y.clamp(-half_depth, half_depth))
  if inside == place { way } else { glance(way, heading, (inside - place).unit()) }
}

// A wish that leads into a surface is turned along it, the way that the stink was going anyway.
fn glance(wish: Vector, heading: Vector, outward: Vector) -> Vector {
  along = if heading.dot(outward.sideways()) < 0.0 {
    -outward.sideways()
  } else {
    outward.sideways()
  }

  // While it's heading in, the shorter turn to a wish may be through the surface, so the wish
  // waits.
  aside = along + outward * 0.25
  if heading.dot(outward) < 0.0 { return aside }

  // To double back, it has to swing away from the surface and not through it.
  if wish.dot(along) < -0.3 { return outward - along * 0.5 }
  if wish.dot(outward) >= 0.0 { wish } else { aside }
}
