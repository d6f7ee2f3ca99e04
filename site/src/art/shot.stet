// One frame of the film, and the cupboard of models that it's made with.
import browser
import random
import ../rules/vector { Vector, xy }
import ./clay { Clay, Pen }

// The puppets are only posed this often, though the camera and the player move smoothly.
const poses_per_second = 12.0

// A model that boils is modelled this many times.
const versions = 3

// `reach` is from the middle of the picture to its corner, in centimeters, and `time` is in
// seconds.
pub data Shot { pen: Pen, center: Vector, reach: Vector, time: F64 }

// The room that a model needs around its origin. If it `boils`, its versions take turns, which
// gives the wobble of handmade animation.
pub data Mold {
  left: F64,
  top: F64,
  right: F64,
  bottom: F64,
  boils: Bool = true,
  pixels: F64 = 2.0,
}

var cupboard = Map<Text, HTMLCanvasElement>()

// Rounds a time down to the latest pose.
pub fn posed(seconds: F64) -> F64 { (seconds * poses_per_second).floor() / poses_per_second }

pub fn Shot.shows(self, place: Vector, margin: F64) -> Bool {
  (place.x - @center.x).abs() < @reach.x + margin
    and (place.y - @center.y).abs() < @reach.y + margin
}

// Of the strips of this width that the hall is divided into, the numbers of those in the picture.
pub fn Shot.strips(self, width: F64, margin: F64 = 0.0) -> List<Int> {
  first = ((@center.x - @reach.x - margin) / width).floor().to_int_clamped()
  last = ((@center.x + @reach.x + margin) / width).floor().to_int_clamped()
  List.filled_by(last - first + 1, i => first + i)
}

// Draws with the origin moved to `place`.
pub fn Shot.at(
  self,
  place: Vector,
  draw: fn(),
  turn: F64 = 0.0,
  scale: Vector = Vector { x: 1.0, y: 1.0 },
) {
  @pen.save()
  @pen.translate(place.x, place.y)
  @pen.rotate(turn)
  @pen.scale(scale.x, scale.y)
  draw()
  @pen.restore()
}

// Draws a model at the origin. `name` has to say everything that `sculpt` depends on, and it also
// decides the model's dents and nudges (see `luck_for`).
pub fn Shot.model(self, name: Str, mold: Mold, sculpt: fn(edit Clay)) {
  version = if mold.boils { (@time * 6.0).to_int_clamped() % versions } else { 0 }
  sprite = sprite_of(name, version, mold, sculpt)
  @pen.draw_image(sprite, mold.left, mold.top, mold.right - mold.left, mold.bottom - mold.top)
}

// A model has to come out the same each time that it's made, as after a graphics restart, yet
// unlike its other versions and most other models. Its name's length does that without a seed to
// choose for each. The price is that a longer or shorter name gives it other dents, so look at the
// picture after renaming a model, or a case that's in its name, such as a visitor or a pose.
fn luck_for(name: Str, version: Int) -> random.Rng { random.new(version + versions * name.size) }

fn sprite_of(name: Str, version: Int, mold: Mold, sculpt: fn(edit Clay)) -> HTMLCanvasElement {
  label = "{name} {version}"
  if @cupboard.get(label) is some(kept) { return kept }

  sprite = document.create_element("canvas")
  sprite.width = (mold.right - mold.left) * mold.pixels
  sprite.height = (mold.bottom - mold.top) * mold.pixels
  pen = sprite.get_context("2d") else return sprite
  pen.scale(mold.pixels, mold.pixels)
  pen.translate(-mold.left, -mold.top)
  var clay = Clay { pen, pixels: mold.pixels, luck: luck_for(name, version) }
  sculpt(edit clay)
  @cupboard[label] = sprite

  // When the browser's graphics restart, a canvas comes back blank, so it has to be modelled again.
  sprite.on_contextlost(_ => @cupboard.swap_remove(label), once: true)
  sprite
}

// A soft patch of light or shade. `color` is written as "red green blue".
pub fn Shot.glow(self, place: Vector, radius: Vector, color: Str, strength: F64) {
  mold = Mold { left: -32, top: -32, right: 32, bottom: 32, boils: false }
  @at(
    place,
    () => @model("glow {color} {strength}", mold, (edit clay) => {
      fade = clay.pen.create_radial_gradient(0, 0, 6, 0, 0, 32)
      fade.add_color_stop(0, "rgb({color} / {strength})")
      fade.add_color_stop(1, "rgb({color} / 0)")
      clay.pen.fill_style = fade
      clay.pen.fill_rect(-32, -32, 64, 64)
    }),
    scale: radius / 32.0,
  )
}

pub fn Shot.shadow(self, place: Vector, radius: F64) {
  @glow(place + xy(radius * 0.15, 0), xy(radius, radius * 0.42), "18 8 34", 0.6)
}
