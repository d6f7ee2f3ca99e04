// The people who came to see a flower.
import ./ticks { tick_seconds }
import ./vector { Vector, xy }

// `height` is that of the nose, in centimeters.
pub table Who | title: Str         | height: F64 {
  dowager     | "Lady Ptarmigan"   | 112.0
  colonel     | "Colonel Bracket"  | 122.0
  vicar       | "The Vicar"        | 134.0
  schoolboy   | "Young Nigel"      | 82.0
  professor   | "Professor Quill"  | 104.0
  sailor      | "Able Seaman Dunn" | 118.0
  aunt        | "Aunt Maud"        | 96.0
  nanny       | "Nanny Plimsoll"   | 110.0
  mayor       | "The Mayor"        | 126.0
}

// `ticket` is their place in the queue, and `place` is where their feet are.
pub data Visitor {
  ticket: Int,
  who: Who,
  place: Vector,
  velocity: Vector = Vector {},
  // This is 1 just after a shove, and fades to 0.
  fluster: F64 = 0.0,
}

// Everybody faces the flower.
pub fn Visitor.nose(self) -> Vector { @place + xy(-38.0, -@who.height) }

pub fn Visitor.waist(self) -> Vector { @place + xy(0.0, -@who.height * 0.3) }

pub fn Visitor.shove(edit self, push: Vector) {
  @velocity += push
  @fluster = max(@fluster, min(0.3 + @velocity.length() / 80.0, 1.0))
}

pub fn Visitor.stagger(edit self) {
  @place += @velocity * tick_seconds
  @place.y = @place.y.clamp(-300.0, 420.0)
  @velocity *= 1.0 - 5.0 * tick_seconds
  @fluster = max(@fluster - tick_seconds * 0.8, 0.0)
}
