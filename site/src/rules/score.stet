// What a night was worth, and the best that each night has gone.
import json { Json }
import ./game { Game }
import ./night { Night }
import ./ticks { ticks_per_second }

pub data Tally { fainted: Int, longest_chain: Int, position: Int, seconds_spare: Int }

// A night only counts if the player gets home.
pub fn tally_of(game: Game) -> Tally? {
  claim (result is not none) == (game.stage is :over(:home(_)))
  claim if result is some(tally) {
    game.stage == :over(:home(tally.position))
      and tally.fainted == game.house.crowd.fallen.size
      and tally.longest_chain == game.outing.longest_chain
  }

  claim if result is some(tally) {
    (tally.seconds_spare - 1) * ticks_per_second
      < max(game.bloom - game.reprieve, 0)
      <= tally.seconds_spare * ticks_per_second
  }

  :over(:home(position)) = game.stage else return none

  // A reprieve is there to get a late stink home, and earns it nothing.
  seconds_spare = max(game.bloom - game.reprieve, 0).ceil_div(ticks_per_second)
  Tally {
    fainted: game.house.crowd.fallen.size,
    longest_chain: game.outing.longest_chain,
    position,
    seconds_spare,
  }
}

pub fn Tally.fainting_points(self) -> Int { 100 * @fainted }
pub fn Tally.chain_points(self) -> Int { 50 * @longest_chain }
pub fn Tally.race_points(self) -> Int { prize_for(@position) }
pub fn Tally.time_points(self) -> Int { 20 * @seconds_spare }

pub fn Tally.score(self) -> Int {
  @fainting_points() + @chain_points() + @race_points() + @time_points()
}

table prize_for(position: Int) -> Int {
  1    => 1500
  2    => 900
  3    => 500
  4    => 250
  else => 100
}

// Doing better in one way, and no worse in any other, always scores more. No count comes anywhere
// near a million.
pub proof fn better_scores_more(better: Tally, worse: Tally) {
  require 1 <= better.position <= worse.position <= 5
  require 0 <= worse.fainted <= better.fainted <= 1_000_000
  require 0 <= worse.longest_chain <= better.longest_chain <= 1_000_000
  require 0 <= worse.seconds_spare <= better.seconds_spare <= 1_000_000
  require better != worse
  claim better.score() > worse.score()
}

// A score, and the three rosettes.
pub data Honors {
  score: Int = 0,
  got_home: Bool = false,
  won: Bool = false,
  met_quota: Bool = false,
}

pub Honors is Json

pub fn Tally.honors(self, night: Night) -> Honors {
  claim result.got_home and result.score == @score()
  claim result.won == (@position == 1) and result.met_quota == (@fainted >= night.quota)

  Honors {
    score: @score(),
    got_home: true,
    won: @position == 1,
    met_quota: @fainted >= night.quota,
  }
}

// Its keys are the nights' names.
pub data Album { nights: Map<Text, Honors> = Map() }
pub Album is Json

pub fn Album.best(self, night: Night) -> Honors { @nights.get(night.name) else Honors {} }

// Enters a night's result, if it has one. It takes the whole game, so that a result can't be filed
// under another night.
pub fn Album.enter_score(edit self, game: Game) {
  spec before = old @best(game.night)
  claim if tally_of(game) is some(tally) {
    after = @best(game.night)
    after.got_home
      and after.score == max(before.score, tally.score())
      and after.won == (before.won or game.stage == :over(:home(1)))
      and after.met_quota == (before.met_quota or game.house.crowd.fallen.size >= game.night.quota)
  } else {
    identical(self, old self)
  }

  claim every other: Night {
    other == game.night or @best(other) == (old self).best(other)
  }

  // Getting home opens the next night, and no night is ever shut again.
  claim if game.stage is :over(:home(_)) and old @is_open(game.night) {
    every night: Night {
      if night.number() == game.night.number() + 1 { @is_open(night) }
    }
  }

  claim every night: Night {
    if (old self).is_open(night) { @is_open(night) }
  }

  if tally_of(game) is some(tally) { @add(game.night, tally.honors(game.night)) }
}

fn Album.add(edit self, night: Night, honors: Honors) {
  spec before = old @best(night)
  claim @best(night).score == max(before.score, honors.score)
  claim @best(night).got_home == (before.got_home or honors.got_home)
  claim @best(night).won == (before.won or honors.won)
  claim @best(night).met_quota == (before.met_quota or honors.met_quota)
  claim every other: Night { other == night or @best(other) == (old self).best(other) }

  best = @best(night)
  @nights[night.name] = Honors {
    score: max(best.score, honors.score),
    got_home: best.got_home or honors.got_home,
    won: best.won or honors.won,
    met_quota: best.met_quota or honors.met_quota,
  }
}

// The first night that the player hasn't got home on, or else the last.
pub fn Album.latest_night(self) -> Night {
  Night.all.first_where(night => not @best(night).got_home) else :sixth
}

pub fn Album.is_open(self, night: Night) -> Bool {
  claim result == every earlier: Night {
    if earlier.number() < night.number() { @best(earlier).got_home }
  }

  night.number() <= @latest_night().number()
}
