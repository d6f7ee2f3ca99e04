// One night, from the flower's opening to the last beetle's return.
import ./beetle { Beetle, crawl, hairs_per_cm, trot }
import ./glasshouse { Glasshouse }
import ./happening { Happening }
import ./night { Night }
import ./outing { Outing, is_up_a_nose }
import ./race { Race }
import ./ticks { ticks_per_second }
import ./trail { Trail, step_cm }
import ./vector { Vector }
import ./wish { Wish, is_dash, pointing_nowhere }

pub const opening_ticks = 2 * ticks_per_second
pub const countdown_ticks = 3 * ticks_per_second

// A dash that begins this near the countdown's end makes a flying start.
const flying_start_ticks = ticks_per_second / 2

// A race begins with at least this much more time than a trot needs, which pays for a few falls.
const leeway_ticks = 4 * ticks_per_second

pub type Ending = home(position: Int) | collapsed | snapped
pub type Stage = opening | seeping | countdown | racing | over(Ending)

pub type Game {
  pub readonly night: Night,
  pub readonly house: Glasshouse,
  // There's only the one trail. The stink lays it, and the beetles run on it.
  pub readonly trail: Trail,
  pub readonly outing: Outing = Outing {},
  pub readonly race: Race? = none,
  pub readonly stage: Stage = :opening,
  pub readonly stage_ticks: Int = 0,
  // The ticks that are left before the bloom collapses.
  pub readonly bloom: Int,
  // The ticks that were added to those when the race began.
  pub readonly reprieve: Int = 0,
  // How much of the countdown the dash that's under way has lasted for.
  pub readonly dash_ticks: Int = 0,
  pub readonly has_flying_start: Bool = false,
}
  claim @stage_ticks >= 0
  // Once the beetles are found, there's a race.
  claim if @stage is :countdown | :racing | :over(:home(_)) { @race is not none }
  // Nobody has a flying start before the race starts.
  claim if @stage is :opening | :seeping | :countdown { not @has_flying_start }
  // What's held on the way out counts for nothing in the countdown.
  claim if @stage is :opening | :seeping { @dash_ticks == 0 }
  // Everyone who faints lies on the trail.
  claim every body in @house.crowd.fallen {
    any point in @trail.points { identical(point, body.belly) }
  }

pub fn Game.new(night: Night) -> Game {
  claim result.night == night and identical(result.house, Glasshouse(night))
  claim result.trail.lump == night.lump() and result.stage == :opening
  claim result.bloom == night.seconds * ticks_per_second and result.reprieve == 0

  bloom = night.seconds * ticks_per_second
  Game { night, house: Glasshouse(night), trail: Trail(night.lump()), bloom }
}

// Where the player is, as a stink or as a beetle.
pub fn Game.place(self) -> Vector {
  if @race is some(race) { race.player.place(@trail) } else { @outing.stink.place(@trail) }
}

pub fn Game.seconds_left(self) -> Int { @bloom.ceil_div(ticks_per_second) }

// In hundredths of a second, once the player is home.
pub fn Game.race_time(self) -> Int? {
  claim (result is not none) == (@stage is :over(:home(_)))
  claim if result is some(time) and @race is some(race) {
    (time - 1) * ticks_per_second < race.player.ticks * 100 <= time * ticks_per_second
  }

  if @stage is :over(:home(_)) { @race?.player.time() } else { none }
}

// The player is an upright beetle, and could trot the rest of the way before the bloom collapses.
pub spec fn can_trot_home(game: Game) -> Bool {
  race = game.race else return false
  (game.stage == :countdown or game.stage == :racing)
    and race.player.tumble == 0
    and race.player.to_go <= trot * game.bloom
}

// A straight line from the trail's tip would get to the far end before the lump ran out.
spec fn can_reach_beetles(game: Game) -> Bool {
  F64(game.trail.lump.steps_left()) * 8.0 >= game.house.garden.length - game.trail.tip().x
}

spec fn to_go(game: Game) -> Int {
  if game.race is some(race) { race.player.to_go } else { 0 }
}

// Plays one tick. A `wish` of none means that the player has let go, and one of zero that they
// haven't, but are pointing nowhere (see wish.stet).
//
// Each heading among the claims is a rule in README.md, and they're in the same order.
pub fn Game.advance(edit self, wish: Wish, edit happenings: List<Happening>) {
  // # One lump a night
  // Each faint costs it one pinch, and a stink goes on only while it could reach the beetles.
  claim @trail.lump.whole == old @trail.lump.whole
  claim @trail.lump.pinched - old @trail.lump.pinched
    == (@house.crowd.fallen.size - old @house.crowd.fallen.size) * old @trail.lump.pinch_size
  claim if old @stage == :seeping and @stage == :seeping { can_reach_beetles(self) }

  // # A grazed nose faints
  // Whatever the wind or the steering, no tick of the way out passes over a grazed nose.
  spec down = old @house.crowd.fallen.size
  claim if old @stage == :seeping and @stage == :seeping and is_up_a_nose(@trail, @house) {
    @house.crowd.fallen.size > down
  }

  // Only its owner faints. They fall at the trail's tip, and the stink gets a burst.
  claim if @house.crowd.fallen.size > down {
    body = @house.crowd.fallen[down]
    old @stage == :seeping
      and @house.crowd.fallen.size == down + 1
      and body.visitor.nose().distance_to(@trail.tip()) < 60.0
      and identical(body.belly, @trail.tip())
      and @outing.stink.burst == 1.0
  }

  // # Everyone stays where they fell
  // Nobody goes missing. Each faint drops one hat, and no hat or pram is ever tidied away.
  claim @house.crowd.fallen.size >= old @house.crowd.fallen.size
  claim every i, body in old @house.crowd.fallen { identical(@house.crowd.fallen[i], body) }
  claim @house.crowd.size() == old @house.crowd.size()
  claim @house.props.size - old @house.props.size
    == @house.crowd.fallen.size - old @house.crowd.fallen.size

  // # The course is your exact route
  // The route is never redrawn, and it's left exactly as it is once the way out is over.
  claim @trail.points.size >= old @trail.points.size
  claim every i, point in old @trail.points { identical(@trail.points[i], point) }
  claim if old @stage != :seeping { identical(@trail, old @trail) }
  claim if old @stage != :opening and old @stage != :seeping {
    @stage != :opening and @stage != :seeping
  }

  // No stretch of it is skipped. The player goes at most 10 cm a tick, and is home only at its end.
  claim if old @stage == :racing { to_go(self) >= to_go(old self) - 10 * hairs_per_cm }
  claim if @stage is :over(:home(_)) and @stage != old @stage {
    old @stage == :racing and to_go(self) == 0
  }

  // # Reaching the beetles starts the countdown
  // It starts when the trail gets to the far end, and no sooner.
  claim if old @stage == :seeping and old @trail.tip().x < @house.garden.length <= @trail.tip().x {
    @stage == :countdown
  }

  claim if @stage == :countdown and @stage != old @stage { @trail.tip().x >= @house.garden.length }

  // The race is then against tonight's rivals, over the whole trail, with every clock at nothing.
  // The player has time to trot home, and four seconds more.
  claim if old @stage == :seeping and @stage == :countdown {
    @race is some(race)
      and identical(race, Race(@trail, @night))
      and to_go(self) == (@trail.points.size - 1) * step_cm * hairs_per_cm
      and race.player.ticks == 0
      and (every rival in race.rivals { rival.ticks == 0 })
      and can_trot_home(self)
      and to_go(self) <= trot * (@bloom - 4 * ticks_per_second)
  }

  // A reprieve is only given then, and isn't a tick longer than that takes.
  claim if @reprieve != old @reprieve {
    old @stage == :seeping
      and @stage == :countdown
      and @reprieve > old @reprieve
      and to_go(self) > trot * (@bloom - 1 - 4 * ticks_per_second)
  }

  // The countdown takes three seconds, and nothing else starts the race.
  claim if old @stage == :countdown {
    @stage == (if old @stage_ticks + 1 < 3 * ticks_per_second { :countdown } else { :racing })
  }

  claim if @stage == :racing { old @stage is :countdown | :racing }

  // # A flying start takes a late dash
  // In the countdown, a dash lasts until it's let go. One that has lasted for no more than half a
  // second when the countdown ends is a flying start.
  claim @dash_ticks
    == if old @stage != :countdown {
      old @dash_ticks
    } else if is_dash(wish) or (wish is not none and old @dash_ticks > 0) {
      old @dash_ticks + 1
    } else {
      0
    }

  claim @has_flying_start
    == if old @stage == :countdown and @stage == :racing {
      is_dash(wish) and @dash_ticks <= 60
    } else {
      old @has_flying_start
    }

  // That puts the player at the road's top speed. The countdown changes nothing else in the race.
  claim if @has_flying_start != old @has_flying_start {
    speed = (290.0 + @trail.lump.width() * 1.2) * (old @race?.player.pace else 0.0)
    old @stage == :countdown
      and @stage == :racing
      and old @race is some(before)
      and identical(@race, some(Race { ..before, player: Beetle { ..before.player, speed } }))
  }

  claim if old @stage == :countdown and not @has_flying_start { identical(@race, old @race) }

  // # The others race you
  // They keep running for as long as the player does, and skip nothing either.
  claim if old @stage == :racing
      and @stage == :racing
      and old @race is some(before)
      and @race is some(race) {
    race.rivals.size == before.rivals.size and every i, rival in before.rivals {
      rival.to_go - 10 * hairs_per_cm <= race.rivals[i].to_go <= max(rival.to_go - crawl, 0)
    }
  }

  // # It can always be finished
  // A beetle that isn't steered keeps its time to trot home until it's there, and none is stuck.
  claim if can_trot_home(old self) and wish is none {
    can_trot_home(self) or @stage is :over(:home(_))
  }

  claim if old @stage == :racing { to_go(self) <= max(to_go(old self) - crawl, 0) }

  // The bloom's own time runs only while the player can steer, and nobody plays on without any.
  claim @bloom - @reprieve
    == old @bloom - old @reprieve - (if old @stage is :seeping | :racing { 1 } else { 0 })
  claim if @stage == old @stage and @stage is :seeping | :racing { @bloom > 0 }

  // A night is only lost when its time has run out or its lump won't last.
  claim if @stage == :over(:collapsed) and @stage != old @stage { @bloom <= 0 }
  claim if @stage == :over(:snapped) and @stage != old @stage {
    @trail.lump.steps_left() <= 0 or not can_reach_beetles(self)
  }

  // # "Come first" is for the winner
  // The player's place is one behind each rival that's home already, and an ending is final.
  claim if @stage is :over(:home(position)) and old @stage == :racing {
    @race is some(race) and position == 1 + race.rivals.count(rival => rival.to_go <= 0)
  }

  claim if old @stage is :over(_) { @stage == old @stage and @bloom == old @bloom }

  // # A record never gets slower
  // The player's clock counts each tick of the race, and stops at its end.
  claim if old @stage == :racing and old @race is some(before) and @race is some(race) {
    race.player.ticks == before.player.ticks + 1
  }

  claim if old @stage is :over(_) and old @race is some(before) {
    @race is some(race) and race.player.ticks == before.player.ticks
  }

  // # What those rules take for granted
  // It's the same night throughout, with the same fans and the same gardener.
  claim @night == old @night and identical(@house.garden, old @house.garden)
  claim identical(@house.gardener, old @house.gardener)

  // Each stage counts its own ticks, and the flower takes two seconds to open.
  claim @stage_ticks == (if @stage == old @stage { old @stage_ticks + 1 } else { 0 })
  claim if old @stage == :opening {
    @stage == (if old @stage_ticks + 1 < 2 * ticks_per_second { :opening } else { :seeping })
  }

  @stage_ticks += 1
  @house.advance(edit happenings)
  match @stage {
    :opening => if @stage_ticks >= opening_ticks { @begin(:seeping) }
    :seeping => @seep(wish, edit happenings)
    :countdown => @count_down(wish)
    :racing => @run_race(wish, edit happenings)
    :over(:home(_)) => if edit @race is some(race) {
      race.move_rivals(@trail, edit @house, edit happenings)
    }
    :over(_) => {}
  }
}

fn Game.begin(edit self, stage: Stage) {
  proved require if stage is :countdown | :racing | :over(:home(_)) { @race is not none }
  proved require if stage is :opening | :seeping | :countdown { not @has_flying_start }
  proved require if stage is :opening | :seeping { @dash_ticks == 0 }

  @stage = stage
  @stage_ticks = 0
}

fn Game.seep(edit self, wish: Wish, edit happenings: List<Happening>) {
  proved require @stage == :seeping

  @bloom -= 1
  match @outing.advance(edit @trail, edit @house, wish, edit happenings) {
    :found_beetles => @begin_countdown()
    :snapped => @begin(:over(:snapped))
    :searching => if @bloom <= 0 { @begin(:over(:collapsed)) }
  }
}

// With beetles on the way, a flagging bloom holds on for a little longer than a trot home takes.
fn Game.begin_countdown(edit self) {
  proved require @stage == :seeping

  race = Race(@trail, @night)
  shortfall = max(race.player.to_go.ceil_div(trot) + leeway_ticks - @bloom, 0)
  @reprieve += shortfall
  @bloom += shortfall
  @race = race
  @begin(:countdown)
}

fn Game.count_down(edit self, wish: Wish) {
  proved require @stage == :countdown

  is_dashing = wish is some(aim) and aim != pointing_nowhere
  @dash_ticks = if is_dashing or (wish is not none and @dash_ticks > 0) {
    @dash_ticks + 1
  } else {
    0
  }

  if @stage_ticks < countdown_ticks { return }
  @begin(:racing)
  @has_flying_start = is_dashing and @dash_ticks <= flying_start_ticks
  if @has_flying_start and edit @race is some(race) { race.player.launch(@trail) }
}

fn Game.run_race(edit self, wish: Wish, edit happenings: List<Happening>) {
  proved require @race is not none

  edit race = @race else panic("a race is set up before it's run")
  @bloom -= 1

  // The player moves first, and so wins a dead heat.
  race.move_player(@trail, edit @house, wish, edit happenings)
  if race.player.is_home() { return @begin(:over(:home(race.position()))) }
  race.move_rivals(@trail, edit @house, edit happenings)
  if @bloom <= 0 { @begin(:over(:collapsed)) }
}
