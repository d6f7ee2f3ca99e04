// Where the camera looks. It runs ahead of the player, and moves in closer for the race.
import ../rules/game { Game }
import ../rules/vector { Vector, xy }
import ./hall { set_bottom, set_top }

// With a zoom of 1, a window of any shape shows about this many square centimeters.
const area_in_view = 1400.0 * 900.0

pub data Camera { focus: Vector, zoom: F64 }

// How a camera's picture fits a window. `scale` is the window's pixels for each centimeter.
pub data Framing { center: Vector, reach: Vector, scale: F64 }

pub fn camera_for(game: Game) -> Camera {
  place = game.place()
  match game.stage {
    :opening => Camera { focus: xy(110, -110), zoom: 1.1 }
    :over(:home(_)) | :over(:collapsed) => Camera { focus: xy(170, -50), zoom: 1.25 }
    :seeping | :over(:snapped) => Camera {
      focus: xy(place.x + 150.0, place.y * 0.5 - 60.0),
      zoom: 1.0,
    }
    :countdown | :racing => Camera { focus: xy(place.x - 150.0, place.y * 0.65 - 40.0), zoom: 1.25 }
  }
}

pub fn Camera.follow(edit self, game: Game, seconds: F64) {
  goal = camera_for(game)
  @focus = @focus.mixed(goal.focus, 1.0 - (-5.0 * seconds).exp())
  @zoom += (goal.zoom - @zoom) * (1.0 - (-2.0 * seconds).exp())
}

pub fn Camera.frame(self, window: Vector) -> Framing {
  scale =
    max((window.x * window.y / area_in_view).sqrt() * @zoom, window.y / (set_bottom - set_top))
  reach = window / (2.0 * scale)
  y = max(min(@focus.y, set_bottom - reach.y), set_top + reach.y)
  Framing { center: xy(@focus.x, y), reach, scale }
}

pub fn Framing.pixel_of(self, place: Vector) -> Vector { (place - @center + @reach) * @scale }

test "no window sees past the top or the bottom of the set" {
  window = each(xy(1280, 800), xy(390, 844), xy(844, 390), xy(3440, 1440))
  framing = Camera { focus: xy(0, each(-900.0, 900.0)), zoom: 1.0 }.frame(window)
  expect framing.pixel_of(xy(0, set_top)).y < 0.01
  expect framing.pixel_of(xy(0, set_bottom)).y > window.y - 0.01
}
