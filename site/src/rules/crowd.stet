// Who's still standing, and where the others fell.
import ./ticks { tick_seconds }
import ./vector { Vector, xy }
import ./visitor { Visitor }

// The stink grazes any nose that's this near its middle, which is about where they're seen to
// touch.
const graze_radius = 60.0

// A buckle takes this many ticks to pass from one visitor to the next.
const buckle_ticks = 9

// `visitor` is as they were when they fainted, and `headward` points from belly to head.
pub data Fallen { visitor: Visitor, belly: Vector, headward: Vector, tick: Int }

pub type Crowd { pub readonly standing: List<Visitor>, pub readonly fallen: List<Fallen> }

pub fn Crowd.new(take standing: List<Visitor>) -> Crowd { Crowd { standing, fallen: [] } }

pub fn Crowd.size(self) -> Int { @standing.size + @fallen.size }

pub fn Crowd.nose_near(self, place: Vector) -> Int? {
  @standing.find_where(visitor => visitor.nose().distance_to(place) < graze_radius)
}

// A visitor swoons across the trail, which passes through `place` along `heading`.
pub fn Crowd.faint(edit self, index: Int, place: Vector, heading: Vector, tick: Int) -> Visitor {
  require 0 <= index < @standing.size
  claim @standing.size == old @standing.size - 1 and @fallen.size == old @fallen.size + 1
  claim every i, body in old @fallen { identical(@fallen[i], body) }

  // The one who falls is the one who leaves the queue.
  claim identical(@fallen[@fallen.size - 1].visitor, old @standing[index])
  claim every i, other in @standing {
    identical(other, (old @standing)[if i < index { i } else { i + 1 }])
  }

  visitor = @standing.remove(index)
  across = if heading.x < 0.0 { -heading.sideways() } else { heading.sideways() }
  headward = (across + heading * (F64(visitor.ticket * 3 % 5) * 0.2 + 0.2)).unit()
  @fallen.push(Fallen { visitor, belly: place, headward, tick })
  visitor
}

// Something that's passing through elbows aside whoever is in its way.
pub fn Crowd.barge(edit self, place: Vector, radius: F64) {
  claim identical(@fallen, old @fallen) and @standing.size == old @standing.size

  // They only start to move in the next tick.
  claim every i, before in old @standing {
    identical(@standing[i].place, before.place)
      and @standing[i].who == before.who
      and identical(@standing[i].nose(), before.nose())
  }

  for edit visitor in @standing {
    away = visitor.waist() - place
    if away.length() < radius { visitor.shove(away.unit() * (1500.0 * tick_seconds)) }
  }
}

// Each faint sends a buckle along the whole queue, which folds it into a zigzag.
pub fn Crowd.buckle(edit self, tick: Int) {
  claim identical(@fallen, old @fallen) and @standing.size == old @standing.size

  for edit visitor in @standing {
    feel_buckles(edit visitor, @fallen, tick)
    visitor.stagger()
  }
}

fn feel_buckles(edit visitor: Visitor, fallen: [Fallen], tick: Int) {
  side = if visitor.ticket % 2 == 0 { 1.0 } else { -1.0 }
  for body in fallen {
    apart = (visitor.ticket - body.visitor.ticket).abs()
    if tick == body.tick + apart * buckle_ticks {
      visitor.shove(xy(0.4, side) * (110.0 / F64(1 + apart)))
    }
  }
}
