// A night has no luck in it, so the same steering always plays it the same way. That's how a course
// is laid again for a rematch, and how a ghost repeats a run.
import ./game { Game }
import ./happening { Happening }
import ./wish { Wish }

// The player's wish in each tick. A wish of zero isn't the same as none (see wish.stet).
pub type Steering = List<Wish>

// Plays one tick, and returns what happened in it.
pub fn play_tick(edit game: Game, wish: Wish) -> List<Happening> {
  var happenings = List<Happening>()
  game.advance(wish, edit happenings)
  happenings
}

// For claims: the game after a tick, and what happened in it. A spec function would have to prove
// that no tick panics.
pub fn ticked(game: Game, wish: Wish) -> (Game, List<Happening>) {
  var next = game
  happenings = play_tick(edit next, wish)
  (next, happenings)
}

pub spec fn replayed(start: Game, steering: [Wish]) -> Game {
  if steering.is_empty() { return start }
  ticked(replayed(start, steering[..steering.size - 1]), steering[steering.size - 1]).0
}

pub fn replay(start: Game, steering: [Wish]) -> Game {
  claim identical(result, replayed(start, steering))

  var game = start
  for tick, wish in steering {
    invariant identical(game, replayed(start, steering[..tick]))

    _ = play_tick(edit game, wish)
  }

  game
}
