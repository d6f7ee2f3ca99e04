// One go at a night, or one rematch. It notes the player's steering, so that it can be played
// again.
import ./beetle { Beetle }
import ./course { Course, Run, has_true_record }
import ./game { Game }
import ./ghost { Ghost }
import ./happening { Happening }
import ./night { Night }
import ./replay { Steering, play_tick, replay, replayed, ticked }
import ./score { Tally, tally_of }
import ./wish { Wish, is_dash }

pub type Attempt {
  pub readonly game: Game,
  pub readonly is_rematch: Bool,
  // Its way out grows until the beetles are found.
  pub readonly course: Course,
  // The game as it was when they were found, and how it has been steered since.
  game_at_countdown: Frozen<Game>? = none,
  steering: Steering = [],
  pub readonly ghost: Ghost? = none,
  // The beetles in finishing order, as they were when the player got home.
  pub readonly standings: List<Beetle> = [],
  pub readonly is_new_record: Bool = false,
}
  // A course's way out leads to its countdown, and a race's steering to where the race has got to.
  claim if @game_at_countdown is some(start) {
    identical(start.value, replayed(Game(@course.night), @course.way_out))
      and start.stage == :countdown
      and (@game.stage is :over(_) or identical(@game, replayed(start.value, @steering)))
      and @game.race_time() == replayed(start.value, @steering).race_time()
  } else {
    @steering.is_empty()
      and @game.stage is :opening | :seeping | :over(:collapsed) | :over(:snapped)
      and (@game.stage is :over(_)
        or identical(@game, replayed(Game(@course.night), @course.way_out)))
  }
  // A race has a flying start just when the player is dashing in the last of the countdown's 360
  // ticks, and that dash didn't begin before the last 60.
  claim if @game_at_countdown is some(start) and start.stage_ticks == 0 and start.dash_ticks == 0 {
    if @game.stage == :countdown {
      @steering.size == @game.stage_ticks < 360
        and 0 <= @game.dash_ticks <= @steering.size
        and has_early_dash(@steering) == (@game.dash_ticks > max(@steering.size - 300, 0))
    } else {
      @game.stage is :racing | :over(_)
        and @steering.size >= 360
        and @game.has_flying_start
          == (is_dash(@steering[359]) and not has_early_dash(@steering[..360]))
    }
  }
  // Whatever is done with it, a course's record never gets slower.
  claim every method {
    if old @course.record is some(before) {
      @course.record is some(best) and best.time <= before.time
    }
  }

// The player dashed before the countdown's last half second, and hasn't let go since.
spec fn has_early_dash(steering: [Wish]) -> Bool {
  any began in 0..min(300, steering.size) {
    is_dash(steering[began]) and every later in began..steering.size { steering[later] is not none }
  }
}

// A night from its beginning, on which the course called `id` may be laid.
pub fn Attempt.new(night: Night, id: Str) -> Attempt {
  claim identical(result.game, Game(night)) and not result.is_rematch
  claim result.course.night == night and result.course.record is none and result.ghost is none

  Attempt { game: Game(night), is_rematch: false, course: Course { id, night, way_out: [] } }
}

pub fn Attempt.has_course(self) -> Bool { @game_at_countdown is not none }

// Lays a course again, and starts at its countdown. It's none if the way out doesn't lead there.
pub fn rematch_on(course: Course) -> Attempt? {
  spec laid = replayed(Game(course.night), course.way_out)
  claim (result is not none) == (laid.stage == :countdown)
  claim if result is some(again) {
    again.is_rematch and identical(again.course, course) and identical(again.game, laid)
  }

  // There's a ghost just when there's a record, and it sets out from there to repeat that run.
  claim if result is some(again) {
    if course.record is some(best) {
      again.ghost is some(ghost)
        and ghost.ticks == 0
        and identical(ghost.start.value, laid)
        and identical(ghost.steering, best.steering)
    } else {
      again.ghost is none
    }
  }

  start = replay(Game(course.night), course.way_out)
  if start.stage == :countdown { rematch_from(course, Frozen.of(start)) } else { none }
}

// The same for this attempt's course, without the wait. It's none until the beetles are found.
pub fn Attempt.rematch(self) -> Attempt? {
  claim (result is not none) == @has_course()
  claim if result is not none { identical(result, rematch_on(@course)) }

  rematch_from(@course, try @game_at_countdown)
}

fn rematch_from(course: Course, start: Frozen<Game>) -> Attempt {
  proved require identical(start.value, replayed(Game(course.night), course.way_out))
  proved require start.stage == :countdown

  ghost = course.record.map(best => Ghost(start, best.steering))
  Attempt { game: start.value, is_rematch: true, course, game_at_countdown: start, ghost }
}

// Plays one tick, and returns what happened in it.
pub fn Attempt.advance(edit self, wish: Wish) -> List<Happening> {
  // Only the game and the steering decide what happens next and what's heard, ghost or no ghost.
  claim identical((@game, result), ticked(old @game, wish))
  claim @is_rematch == old @is_rematch
  claim identical(@course, Course { ..old @course, way_out: @course.way_out })

  // A rematch goes back to the very tick when the beetles were found.
  claim if old @game_at_countdown is none
      and old @game.stage == :seeping
      and @game.stage == :countdown {
    @game_at_countdown is some(start)
      and identical(start.value, @game)
      and start.stage_ticks == 0
      and start.dash_ticks == 0
  }

  claim if old @game_at_countdown is not none {
    identical(@game_at_countdown, old @game_at_countdown) and identical(@course, old @course)
  }

  // The ghost keeps step with the player, until its run is over.
  claim if old @ghost is some(before) {
    @ghost is some(ghost)
      and ghost.ticks == min(before.ticks + 1, before.steering.size)
      and identical(ghost.start, before.start)
      and identical(ghost.steering, before.steering)
  } else {
    @ghost is none
  }

  if edit @ghost is some(ghost) { ghost.advance() }
  if @game.stage is :over(_) { return play_tick(edit @game, wish) }
  happenings = play_tick(edit @game, wish)
  if @game_at_countdown is none {
    @course.way_out.push(wish)
    if @game.stage == :countdown { @game_at_countdown = Frozen.of(@game) }
  } else {
    @steering.push(wish)
  }

  if @game.stage is :over(:home(_)) and @game.race is some(race) { @standings = race.standings() }
  happenings
}

// What it was worth. A rematch is worth nothing, however it ends.
pub fn Attempt.tally(self) -> Tally? {
  claim (result is not none) == (@game.stage is :over(:home(_)) and not @is_rematch)
  claim if not @is_rematch { result == tally_of(@game) }

  if @is_rematch { none } else { tally_of(@game) }
}

// Enters the race for its course's record, if the player got home.
pub fn Attempt.enter_time(edit self) {
  // Only a lower time changes the record. Its steering, replayed on this course, takes just that
  // long.
  claim if @game.race_time() is some(time)
      and not (old @course.record is some(best) and best.time <= time) {
    @is_new_record and @course.time() == time and has_true_record(@course)
  } else {
    identical(@course, old @course) and (not @is_new_record or old @is_new_record)
  }

  time = @game.race_time() else return
  @is_new_record = @course.enter(Run { time, steering: @steering })
}

// Takes on a lower record that another tab has set on this course.
pub fn Attempt.hear_of(edit self, kept: Course) {
  // A record never comes from another course, even one that has the same route.
  spec mine = old @course
  claim if kept.id == mine.id
      and kept.night == mine.night
      and kept.way_out == mine.way_out
      and kept.record is some(theirs)
      and not (mine.record is some(best) and best.time <= theirs.time) {
    identical(@course, Course { ..mine, record: kept.record }) and not @is_new_record
  } else {
    identical(self, old self)
  }

  if @course.is_same_as(kept) and kept.record is some(best) and @course.enter(best) {
    @is_new_record = false
  }
}
