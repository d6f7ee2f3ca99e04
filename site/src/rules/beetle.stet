// A beetle on the road. Its place is a distance from home and a lane, so it can only follow the
// stink's own route, even where that crosses itself.
//
// The steering works in floats, and only proposes a stride. The distance is a whole number of
// hairs, and every tick takes some off it, which is what lets us prove that the course can be
// finished.
import ./ticks { hundredths_of, tick_seconds, ticks_per_second }
import ./trail { Trail, leads_to, step_cm, step_length }
import ./vector { Vector, toward, turn_between, turned }
import ./wish { Wish }

pub const hairs_per_cm = 100

// In hairs a tick. A beetle trots when it isn't steered, and is never slower than a crawl.
pub const trot = 150
pub const crawl = 20

pub const tumble_ticks = ticks_per_second * 6 / 5
pub const flight_ticks = ticks_per_second * 2 / 5

// In centimeters a second.
pub const trot_speed = F64(trot * ticks_per_second / hairs_per_cm)

// At top speed. It's wider than the stink's, so only a fat hairpin can be taken flat out.
const turning_radius = 72.0

// How far a beetle can lean over the edge of the road.
const toehold = 15.0

// `pace` scales a beetle's top speed.
pub table Breed | title: Str   | pace: F64 {
  you           | "You"        | 1.0
  sexton        | "Sexton"     | 0.94
  mortimer      | "Mortimer"   | 0.88
  rancida       | "Rancida"    | 0.82
  old_giblet    | "Old Giblet" | 0.74
}

pub data Beetle {
  breed: Breed,
  pace: F64,
  to_go: Int,
  // How far it is to the right of the road's middle.
  lane: F64 = 0.0,
  heading: F64,
  speed: F64 = trot_speed,
  // The ticks that it has left in the air, or on its back.
  flight: Int = 0,
  tumble: Int = 0,
  // The ticks that it has raced for, which is its time once it's home.
  ticks: Int = 0,
}

// `lead` is its head start, in steps.
pub fn Beetle.new(breed: Breed, trail: Trail, lead: Int = 0, lane: F64 = 0.0) -> Beetle {
  steps = max(trail.lump.steps - lead, 1)
  heading = trail.homeward_at(F64(steps) * step_length).angle()
  Beetle { breed, pace: breed.pace, to_go: steps * step_cm * hairs_per_cm, lane, heading }
}

pub fn Beetle.is_home(self) -> Bool { @to_go <= 0 }
pub fn Beetle.distance(self) -> F64 { F64(@to_go) / F64(hairs_per_cm) }
pub fn Beetle.is_on_its_feet(self) -> Bool { @flight == 0 and @tumble == 0 and not @is_home() }

// In hundredths of a second.
pub fn Beetle.time(self) -> Int { hundredths_of(@ticks) }

pub fn Beetle.meters_to_go(self) -> Int {
  claim (result - 1) * 10_000 < @to_go <= result * 10_000

  @to_go.ceil_div(100 * hairs_per_cm)
}

pub fn Beetle.place(self, trail: Trail) -> Vector {
  // It's on the trail at the distance that it has left to go, and its lane to one side.
  spec distance = F64(@to_go) / 100.0
  claim if trail.lump.steps <= 1_000_000 {
    any middle: Vector {
      leads_to(trail, distance, middle)
        and identical(result, middle + trail.homeward_at(distance).sideways() * @lane)
    }
  }

  trail.point_at(@distance()) + trail.homeward_at(@distance()).sideways() * @lane
}

// A fat road is a fast one.
fn Beetle.top_speed(self, trail: Trail) -> F64 { (290.0 + trail.lump.width() * 1.2) * @pace }

pub fn Beetle.launch(edit self, trail: Trail) { @speed = @top_speed(trail) }

// Moves on for a tick. With a wish it dashes that way, and with none it follows its nose.
pub fn Beetle.run(edit self, trail: Trail, wish: Wish, wind: Vector) {
  claim 0 <= @to_go <= max(old @to_go - crawl, 0)
  claim if wish is none and old @tumble == 0 {
    @tumble == 0 and @to_go <= max(old @to_go - trot, 0)
  }

  // A dashing beetle falls off just when it's more than 15 cm over the edge of the lump's road.
  claim if wish is not none and old @tumble == 0 and old @flight == 0 {
    (@tumble > 0) == (@lane.abs() > trail.lump.width() / 2.0 + 15.0)
  }

  @ticks += 1
  if @tumble > 0 {
    @lie_and_kick(trail)
    @stride(0.0, crawl)
  } else if wish is some(aim) {
    @stride(@dash(trail, aim, wind), crawl)
    if @flight == 0 and @lane.abs() > trail.lump.width() / 2.0 + toehold { @tumble = tumble_ticks }
  } else {
    @stride(@follow_nose(trail), trot)
  }

  @flight = max(@flight - 1, 0)
}

fn Beetle.stride(edit self, centimeters: F64, at_least: Int) {
  hairs = (centimeters * F64(hairs_per_cm)).to_int_clamped(0, 1000)
  @to_go = max(@to_go - max(hairs, at_least), 0)
}

// Steers toward `aim`, and returns how far that takes it along the road.
fn Beetle.dash(edit self, trail: Trail, aim: Vector, wind: Vector) -> F64 {
  // The scent helps a little, or eight directions on a keyboard wouldn't be enough.
  scent = (trail.point_at(@distance() - 60.0) - @place(trail)).unit()
  grip = @top_speed(trail) / turning_radius * tick_seconds
  @heading = turned(@heading, (aim.unit() + scent * 0.9).angle(), grip)
  @speed += (@top_speed(trail) - @speed).clamp(-150.0 * tick_seconds, 270.0 * tick_seconds)

  homeward = trail.homeward_at(@distance())
  motion = (toward(@heading) * @speed + wind * 70.0) * tick_seconds
  verge = trail.lump.width() / 2.0 + 2.0 * toehold
  @lane = (@lane + motion.dot(homeward.sideways())).clamp(-verge, verge)

  // The inside of a bend is the shorter way.
  ahead = trail.homeward_at(@distance() - step_length)
  curve = turn_between(homeward.angle(), ahead.angle()) / step_length
  motion.dot(homeward) / (1.0 - curve * @lane).clamp(0.6, 1.8)
}

// Brakes to a trot along the middle of the road, and returns how far that takes it.
fn Beetle.follow_nose(edit self, trail: Trail) -> F64 {
  @heading = turned(@heading, trail.homeward_at(@distance()).angle(), 12.0 * tick_seconds)
  @lane *= 1.0 - 4.0 * tick_seconds
  @speed = max(@speed - 620.0 * tick_seconds, trot_speed)
  @speed * tick_seconds
}

// Halfway through a tumble, the animator's thumb pushes it back onto the road.
fn Beetle.lie_and_kick(edit self, trail: Trail) {
  @lane *= if @tumble < tumble_ticks / 2 { 0.94 } else { 1.004 }
  @heading = trail.homeward_at(@distance()).angle()
  @speed = trot_speed
  @tumble -= 1
}

pub fn Beetle.bounce(edit self, trail: Trail) {
  @flight = flight_ticks
  @speed = min(@speed + 130.0, @top_speed(trail) + 130.0)
}

// Loses this share of whatever speed it has above a trot.
pub fn Beetle.slow(edit self, share: F64) { @speed -= (@speed - trot_speed) * share }
