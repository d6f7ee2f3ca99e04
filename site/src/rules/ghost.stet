// The ghost races in a game of its own, where it meets the hats and the rivals just as they were in
// the run that it repeats. So it can't touch anything in the player's game.
import ./beetle { Beetle }
import ./game { Game }
import ./replay { Steering, play_tick, replayed }

pub type Ghost {
  pub readonly start: Frozen<Game>,
  pub readonly steering: Steering,
  pub readonly ticks: Int = 0,
  pub readonly game: Game,
}
  claim 0 <= @ticks <= @steering.size
  claim identical(@game, replayed(@start.value, @steering[..@ticks]))

pub fn Ghost.new(start: Frozen<Game>, steering: Steering) -> Ghost {
  Ghost { start, steering, game: start.value }
}

pub fn Ghost.beetle(self) -> Beetle? { @game.race?.player }

pub fn Ghost.advance(edit self) {
  claim @ticks == min(old @ticks + 1, @steering.size)
  claim identical(@start, old @start) and identical(@steering, old @steering)

  if @ticks == @steering.size { return }
  _ = play_tick(edit @game, @steering[@ticks])
  @ticks += 1
}
