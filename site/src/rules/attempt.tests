import math { tau }
import random
import ./players { again, careful, entered, greedy, hands_off, homeward, laid, raced, straight }
import ./vector { toward, xy }

test "a rematch starts just as the first race did, and the same steering ends it the same way" {
  set_time_limit(120s)
  start = laid(each(Night.all), greedy)
  first = raced(start, careful)
  rematch = each(first.rematch(), rematch_on(first.course)) else panic("there's a course")
  expect rematch.is_rematch and not first.is_rematch
  expect rematch.game == start.game and start.game.stage == :countdown
  expect raced(rematch, careful).game == first.game
}

test "a rematch of a rematch starts there too" {
  start = laid(:first, straight)
  expect again(raced(again(raced(start, hands_off)), homeward)).game == start.game
}

test "a stink that never finds the beetles makes no course" {
  lost = laid(:first, homeward)
  expect lost.game.stage == :over(:collapsed)
  expect lost.rematch() is none and rematch_on(lost.course) is none
}

test "the first race sets the record, and only a lower time beats it" {
  trotted = entered(laid(:first, straight), hands_off)
  expect trotted.course.time() == 2177
  dashed = entered(again(trotted), homeward)
  expect dashed.course.time() == 994 and dashed.is_new_record

  // A tie that's steered differently, a slower race and a lost one.
  (wish, time) = each<(Wish, Int?)>((xy(-2, 0), 994), (none, 2177), (xy(0, 1), none))
  last = entered(again(dashed), _ => wish)
  expect last.game.race_time() == time and last.course == dashed.course and not last.is_new_record
}

test "the standings stay as they were when the player got home, though the rivals run on" {
  var won = raced(laid(:sixth, straight), homeward)
  for _ in 0..1200 { _ = won.advance(none) }
  expect won.game.race?.rivals.all(rival => rival.is_home()) == true
  expect won.standings.map(it => it.meters_to_go()) == [0, 2, 5, 11, 16]
  expect won.game.race_time() == 2350 and won.tally()?.score() == 3960
}

// Mostly careful, but it veers now and then, and once goes right over the edge.
fn erratic(game: Game, seed: Int) -> Wish {
  if game.stage == :racing and 360 < game.stage_ticks < 500 { return xy(0, -1) }
  var luck = random.new(seed + game.house.tick / 60)
  if luck.below(5) == 0 { toward(luck.float() * tau) } else { careful(game) }
}

test "the ghost repeats its run tick for tick, with its bounces and falls, whatever the player does" {
  set_time_limit(120s)
  start = laid(each(Night.all), greedy)
  var first = copy start, seen = List<Beetle>()
  while first.game.stage is not :over(_) {
    _ = first.advance(erratic(first.game, 0))
    seen.push(first.game.race?.player else panic("there's a race"))
  }

  expect first.ghost is none and seen.any(it => it.flight > 0) and seen.any(it => it.tumble > 0)
  first.enter_time()
  var haunted = again(first), alone = again(start)
  expect alone.ghost is none
  for beetle in seen {
    wish = erratic(alone.game, 1000)
    expect haunted.advance(wish) == alone.advance(wish)
    expect haunted.ghost?.beetle() == beetle
  }

  expect haunted.game == alone.game
  for _ in 0..100 { _ = haunted.advance(none) }
  expect first.course.time() is some(time) and haunted.ghost?.game.race_time() == time
}
