// The night that's being played.
import page
import ./art/camera { Camera, camera_for }
import ./art/effects { Recent, effect_seconds }
import ./controls
import ./kept_courses
import ./rules/attempt { Attempt }
import ./rules/game { Game }
import ./rules/happening { Happening }
import ./rules/night { Night }
import ./rules/ticks { tick_seconds, ticks_per_second }
import ./rules/vector { Vector, xy }
import ./saved
import ./sound

pub type Mode = title | playing | paused

const poster_camera = Camera { focus: xy(400, -90), zoom: 1.0 }

// The gardener sneezes all night, but he's only heard from this near.
const earshot = 800.0

pub var mode = Mode.title
pub var attempt = poster()
pub var camera = poster_camera
pub var recents = List<Recent>()

pub live is_steerable = @mode == :playing and @attempt.game.stage is not :over(_)

// The verdict waits a moment, so that the ending can be seen.
pub live is_verdict_due =
  @attempt.game.stage is :over(_) and @attempt.game.stage_ticks > ticks_per_second * 3 / 2

// Time that has passed on the screen but not yet in the game. It's rounded to the nearest tick, so
// that frames of nearly the same length get the same number of ticks.
var seconds_owed = 0.0

live other_tabs = kept_courses.watch(on.outside_change: kept_courses.hear_other_tab(edit @attempt))

// The title screen is a still from the first night, just after the first nose.
fn poster() -> Attempt {
  var still = Attempt(:first, "poster"), happenings = List<Happening>()
  while happenings.is_empty() and still.game.stage is not :over(_) {
    happenings = still.advance(xy(1, 0.9 * (still.game.place().x / 52.0).sin()))
  }

  for _ in 0..ticks_per_second / 5 { _ = still.advance(xy(0, -1)) }
  still
}

pub fn show_title() {
  @mode = :title
  @attempt = poster()
  @camera = poster_camera
  @recents = []
}

pub fn begin(night: Night) { start(Attempt(night, page.uuid())) }

pub fn race_again() {
  kept_courses.catch_up(edit @attempt)
  start(@attempt.rematch() else panic("only a course is raced again"))
}

pub fn race_kept(night: Night) { start(kept_courses.rematch(night) else return) }

pub fn keep_course() { kept_courses.choose(edit @attempt) }

pub fn restart() {
  if @attempt.is_rematch { race_again() } else { begin(@attempt.game.night) }
}

fn start(take fresh: Attempt) {
  @mode = :playing
  @attempt = fresh
  @camera = camera_for(@attempt.game)
  @recents = []
  controls.forget_pointers()
  sound.play_cue(@attempt.game)
}

// The canvas may never hear of a button or a finger that's lifted while a card covers it.
pub fn pause() {
  controls.forget_pointers()
  if @is_steerable { @mode = :paused }
}

pub fn resume() { @mode = :playing }

// A key that's let go in another window is never reported.
task pause_when_away {
  loop {
    await Window.wait_for(["blur", "visibilitychange"])
    controls.forget_keys()
    pause()
  }
}

task play_tuba {
  run while @mode == :playing and @attempt.game.stage is :seeping | :racing

  var beat = 0
  loop {
    sound.play_beat(beat)
    beat += 1
    await sleep(if @attempt.game.stage == :racing { 150ms } else { 240ms })
  }
}

pub fn run_frame(seconds: F64, window: Vector) {
  if @mode != :playing { return }
  player = @camera.frame(window).pixel_of(@attempt.game.place())
  aim = controls.aim(player, @attempt.game.race is not none)
  var happenings = List<Happening>()
  @seconds_owed += seconds
  while @seconds_owed > tick_seconds / 2.0 {
    wish = controls.take_wish(aim, @attempt.game)
    happenings.append(@attempt.advance(wish))
    @seconds_owed -= tick_seconds
    sound.play_cue(@attempt.game)
    if @attempt.game.stage is :over(_) and @attempt.game.stage_ticks == 0 { save_result() }
  }

  @camera.follow(@attempt.game, seconds)
  for edit recent in @recents { recent.seconds += seconds }
  @recents.retain(recent => recent.seconds < effect_seconds)
  for happening in happenings { notice(happening) }
}

fn notice(take happening: Happening) {
  if happening is :sneezed(place) and place.distance_to(@camera.focus) > earshot { return }
  sound.play_happening(happening)
  @recents.push(Recent { happening })
}

fn save_result() {
  if @attempt.tally() is not none { saved.enter_score(@attempt) }
  kept_courses.enter_time(edit @attempt)
}
