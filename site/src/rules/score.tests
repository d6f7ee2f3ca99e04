import ./players { greedy, hands_off, played }
import ./vector { xy }

expect Tally { fainted: 7, longest_chain: 3, position: 2, seconds_spare: 11 }.score() == 1970

test "each place has its prize, and only the winner comes first" {
  (position, prize, won) =
    each((1, 1500, true), (2, 900, false), (3, 500, false), (4, 250, false), (5, 100, false))
  expect Tally { fainted: 0, longest_chain: 0, position, seconds_spare: 0 }.honors(:first)
    == Honors { score: prize, got_home: true, won }
}

test "a night that isn't over has no score" { expect tally_of(Game(:first)) is none }

test "seconds that were only lent are worth nothing" {
  game = played(
    :first,
    it => if it.seconds_left() > 28 { xy(300, -120) - it.place() } else { greedy(it) },
    hands_off,
  )
  expect game.seconds_left() > 0 and tally_of(game)?.seconds_spare == 0
}

test "the quota is met by exactly that many" {
  (fainted, is_met) = each((9, false), (10, true))
  expect Tally { fainted, longest_chain: 1, position: 2, seconds_spare: 0 }.honors(:first).met_quota
    == is_met
}

test "getting home opens the next night, and no more" {
  var album = Album {}
  expect album.is_open(:first) and not album.is_open(:second)
  album.add(:first, Honors { got_home: true })
  expect album.is_open(:second) and not album.is_open(:third)
}
