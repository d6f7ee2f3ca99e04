// The hats and prams that get away from their owners.
import ./garden { Garden, is_floor }
import ./ticks { tick_seconds }
import ./vector { Vector, toward, turned, xy }
import ./visitor { Visitor, Who }

// In centimeters a second.
const sliding_speed = 60.0

// A pram is parked until the nanny with that ticket faints.
pub type Kind = hat(owner: Who) | pram(ticket: Int)

pub data Prop { kind: Kind, place: Vector, velocity: Vector = Vector {}, rolled: F64 = 0.0 }

pub fn park_prams(queue: [Visitor]) -> List<Prop> {
  queue.filter(visitor => visitor.who == :nanny).map(nanny => {
    Prop { kind: :pram(nanny.ticket), place: nanny.place + xy(-82, 2) }
  })
}

// A fainting visitor lets go of everything. Returns true if that included a pram.
pub fn drop_belongings(edit props: List<Prop>, visitor: Visitor, heading: Vector) -> Bool {
  flung = heading * 330.0 + heading.sideways() * F64(visitor.ticket * 7 % 5 - 2) * 35.0
  props.push(Prop { kind: :hat(visitor.who), place: visitor.nose() + xy(38, -30), velocity: flung })
  index = props.find_where(prop => prop.kind == :pram(visitor.ticket)) else return false
  props[index].velocity = xy(250, 90)
  true
}

pub fn Prop.is_rolling(self) -> Bool { @velocity.length() > 6.0 }

pub fn Prop.radius(self) -> F64 {
  if @kind is :pram(_) { 42.0 } else { 20.0 }
}

// A hat soon settles, but a pram is still trundling when the beetles come back.
pub fn Prop.roll(edit self, garden: Garden) {
  claim if old @is_rolling() {
    @is_rolling() or is_floor(garden, @place)
  } else {
    identical(self, old self)
  }

  if not @is_rolling() { return }
  is_in_compost = @place.x > garden.length - 260.0
  friction = if @kind is :pram(_) and not is_in_compost { 0.13 } else { 1.5 }
  speed = @velocity.length() * (1.0 - friction * tick_seconds)
  heading = @velocity.unit()
  way = garden.way_round(@place, heading, heading)
  @velocity = toward(turned(heading.angle(), way.angle(), 6.0 * tick_seconds)) * speed
  @place += @velocity * tick_seconds
  @rolled += speed * tick_seconds

  // Once it has slowed down, it slides off whatever isn't the floor.
  if @velocity.length() > sliding_speed { return }
  if garden.way_to_floor(@place) is some(downhill) {
    @velocity = downhill * sliding_speed
    prove @velocity.dot(@velocity) == sliding_speed * sliding_speed
    prove @is_rolling()
  }
}
