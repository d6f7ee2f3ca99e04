// The night that's being played.
import ./art/camera { Camera, camera_for }
import ./art/effects { Recent, effect_seconds }
import ./controls
import ./rules/game { Game }
import ./rules/happening { Happening }
import ./rules/night { Night }
import ./rules/ticks { tick_seconds, ticks_per_second }
import ./rules/vector { Vector, xy }
import ./saved
import ./sound

pub type Mode = title | playing | paused

const poster_camera = Camera { focus: xy(400, -90), zoom: 1.0 }

// The gardener sneezes all night, but he's only heard from this near.
const earshot = 800.0

pub var mode = Mode.title
pub var game = poster()
pub var camera = poster_camera
pub var recents = List<Recent>()

pub live is_steerable = @mode == :playing and @game.stage is not :over(_)

// The verdict waits a moment, so that the ending can be seen.
pub live is_verdict_due = @game.stage is :over(_) and @game.stage_ticks > ticks_per_second * 3 / 2

// Time that has passed on the screen but not yet in the game. It's rounded to the nearest tick, so
// that frames of nearly the same length get the same number of ticks.
var seconds_owed = 0.0

// The title screen is a still from the first night, just after the first nose.
fn poster() -> Game {
  var still = Game(:first), happenings = List<Happening>()
  while happenings.is_empty() and still.stage is not :over(_) {
    still.advance(xy(1, 0.9 * (still.place().x / 52.0).sin()), edit happenings)
  }

  for _ in 0..ticks_per_second / 5 { still.advance(xy(0, -1), edit happenings) }
  still
}

pub fn show_title() {
  @mode = :title
  @game = poster()
  @camera = poster_camera
  @recents = []
}

pub fn begin(night: Night) {
  @mode = :playing
  @game = Game(night)
  @camera = camera_for(@game)
  @recents = []
  controls.forget_pointer()
  enter_stage()
}

// The canvas may never hear of a button or a finger that's lifted while a card covers it.
pub fn pause() {
  controls.forget_pointer()
  if @is_steerable { @mode = :paused }
}

pub fn resume() { @mode = :playing }

// A key that's let go in another window is never reported.
task pause_when_away {
  loop {
    await Window.wait_for(["blur", "visibilitychange"])
    controls.forget_keys()
    pause()
  }
}

task play_tuba {
  run while @mode == :playing and @game.stage is :seeping | :racing

  var beat = 0
  loop {
    sound.play_beat(beat)
    beat += 1
    await sleep(if @game.stage == :racing { 150ms } else { 240ms })
  }
}

pub fn run_frame(seconds: F64, window: Vector) {
  if @mode != :playing { return }
  player = @camera.frame(window).pixel_of(@game.place())
  wish = controls.wish(player, @game.race is not none)
  var happenings = List<Happening>()
  @seconds_owed += seconds
  while @seconds_owed > tick_seconds / 2.0 {
    @game.advance(wish, edit happenings)
    @seconds_owed -= tick_seconds
    if @game.stage_ticks == 0 { enter_stage() }
  }

  @camera.follow(@game, seconds)
  for edit recent in @recents { recent.seconds += seconds }
  @recents.retain(recent => recent.seconds < effect_seconds)
  for happening in happenings { notice(happening) }
}

fn notice(take happening: Happening) {
  if happening is :sneezed(place) and place.distance_to(@camera.focus) > earshot { return }
  sound.play_happening(happening)
  @recents.push(Recent { happening })
}

fn enter_stage() {
  sound.play_stage(@game.stage)
  if @game.stage is :over(:home(_)) { saved.record(@game) }
}
