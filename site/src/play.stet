// The night that's being played.
import ./art/camera { camera_for }
import ./controls
import ./rules/game { Game }
import ./rules/happening { Happening }
import ./rules/ticks { tick_seconds }
import ./rules/vector { Vector }

pub var game = Game(:first)
pub var camera = camera_for(Game(:first))

// Time that has passed on the screen but not yet in the game. It's rounded to the nearest tick, so
// that frames of nearly the same length get the same number of ticks.
var seconds_owed = 0.0

pub fn run_frame(seconds: F64, window: Vector) {
  player = @camera.frame(window).pixel_of(@game.place())
  wish = controls.wish(player, @game.race is not none)
  var happenings = List<Happening>()
  @seconds_owed += seconds
  while @seconds_owed > tick_seconds / 2.0 {
    @game.advance(wish, edit happenings)
    @seconds_owed -= tick_seconds
  }

  @camera.follow(@game, seconds)
}
