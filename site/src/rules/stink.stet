// The front end of the sausage, which is what the player steers.
import ./garden { Garden }
import ./ticks { tick_seconds }
import ./trail { Trail, step_length }
import ./vector { Vector, toward, turned }

// In centimeters a second.
const drifting_speed = 185.0
const burst_speed = 190.0

const burst_seconds = 1.1

// The radius of the tightest swerve, and so of the tightest hairpin on the way home.
const turning_radius = 52.0

pub data Stink {
  heading: F64 = 0.0,
  // How far it has pushed past the trail's last point.
  overhang: F64 = 0.0,
  // This is 1 just after a nose, and fades to 0.
  burst: F64 = 0.0,
}

pub fn Stink.speed(self) -> F64 { drifting_speed + burst_speed * @burst }
pub fn Stink.place(self, trail: Trail) -> Vector { trail.tip() + toward(@heading) * @overhang }

// Squirts on for a tick, bending toward `wish`. Returns false if the lump has run out.
pub fn Stink.squirt(edit self, edit trail: Trail, garden: Garden, wish: Vector) -> Bool {
  @overhang += @speed() * tick_seconds
  @burst = max(@burst - tick_seconds / burst_seconds, 0.0)

  // Even in a burst, a tick is shorter than a step.
  if @overhang < step_length { return true }
  @overhang -= step_length
  if not trail.extend(@heading) { return false }
  way = garden.way_round(trail.tip(), toward(@heading), wish)
  @heading = turned(@heading, way.angle(), step_length / turning_radius)
  true
}

expect (drifting_speed + burst_speed) * tick_seconds < step_length
