// What the page says about the state of play.
import ../rules/beetle { trot }
import ../rules/game { Game, can_trot_home, countdown_ticks }
import ../rules/lump { crumbs_per_cm, thinnest }
import ../rules/outing { width_in_prospect }
import ../rules/ticks { ticks_per_second }

pub table ordinal(position: Int) -> Text {
  1    => "1st"
  2    => "2nd"
  3    => "3rd"
  else => "{position}th"
}

pub fn race_time(hundredths: Int) -> Text {
  "{hundredths / 100}.{(hundredths % 100).zero_pad(2)} s"
}

expect [0, 905, 12_340].map(race_time) == ["0.00 s", "9.05 s", "123.40 s"]

pub fn road_width(game: Game) -> Int {
  width_in_prospect(game.trail, game.house).round().to_int_clamped()
}

const snapping_width = thinnest / crumbs_per_cm

pub fn is_about_to_snap(game: Game) -> Bool {
  game.stage == :seeping and road_width(game) < snapping_width + 8
}

// The road that's left is longer than a trot would cover before the bloom collapses.
pub fn must_dash(game: Game) -> Bool {
  game.stage == :racing and game.race is some(race) and race.player.to_go > trot * game.bloom
}

// The large words in the middle of the screen.
pub fn headline(game: Game) -> Text {
  spec is_starting = game.stage == :racing and game.stage_ticks < ticks_per_second
  claim (result == "Flying start!") == (is_starting and game.has_flying_start)
  claim (result == "Scuttle!") == (is_starting and not game.has_flying_start)

  seconds = game.stage_ticks / ticks_per_second
  match game.stage {
    :opening => "Night {game.night.number()}: {game.night.title}"
    :countdown => "You’re a beetle! {countdown_ticks / ticks_per_second - seconds}"
    :racing if seconds == 0 => if game.has_flying_start { "Flying start!" } else { "Scuttle!" }
    :seeping | :racing | :over(_) => ""
  }
}

const how_to_dash =
  "Hold the mouse button, hold the arrows or drag to dash that way. Let go to trot safely."

pub fn hint(game: Game) -> Text {
  // An upright beetle is told to dash just when letting go isn't sure to get it home.
  spec says_dash = result == "A trot won’t get you home. Dash!"
  claim if game.stage == :racing and game.race is some(race) and race.player.tumble == 0 {
    says_dash == not can_trot_home(game)
  }

  // That outranks every other hint, and is only ever said during the race.
  claim says_dash
    == (game.stage == :racing and game.race is some(race) and race.player.to_go > trot * game.bloom)

  is_early = game.stage_ticks < 5 * ticks_per_second
  match game.stage {
    :opening => "Steer with the mouse, the arrow keys or a dragged finger."
    :seeping if is_about_to_snap(game) =>
      "You’ll snap at {snapping_width} cm. Make for the beetles!"
    :seeping if game.seconds_left() <= 15 => "The bloom is drooping. Make for the beetles!"
    :seeping if is_early and game.night == :third =>
      "They’ve switched the ceiling fans on. Mind the draught."
    :seeping if is_early and game.night == :fourth =>
      "The gardener can’t smell a thing, but mind his sneezes and his boots."
    :seeping if is_early => "Graze noses for speed. The beetles are at the far end →"
    :racing if must_dash(game) => "A trot won’t get you home. Dash!"
    :racing if (game.race?.player.tumble else 0) > 0 =>
      "Over the edge! Steer along the arrows, or let go for the bends."
    :countdown => "Start dashing just before “Scuttle!” for a flying start. {how_to_dash}"
    :racing if is_early => how_to_dash
    else => ""
  }
}
