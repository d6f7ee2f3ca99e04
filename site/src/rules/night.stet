// The six nights of the bloom.
import ./lump { Lump, crumbs_per_cm, thinnest }
import ./trail { step_cm }

// `hall` is the distance from the flower to the beetles in centimeters, `seconds` is how long the
// bloom lasts, and `quota` is how many visitors have to faint for a rosette.
pub table Night | title: Str | hall: Int | visitors: Int | quota: Int | prams: Int | fans: Int
    | has_gardener: Bool | seconds: Int {
  first  | "Members’ Preview"    | 4000 | 18 | 10 | 1 | 0 | false | 55
  second | "Word Gets Round"     | 4800 | 24 | 15 | 1 | 0 | false | 60
  third  | "Some Fresh Air"      | 5600 | 30 | 20 | 2 | 3 | false | 70
  fourth | "Mr Mulch Has a Cold" | 6400 | 36 | 26 | 2 | 2 | true  | 80
  fifth  | "The Coach Party"     | 7200 | 45 | 34 | 3 | 4 | true  | 90
  sixth  | "The Mayor’s Gala"    | 8000 | 54 | 42 | 4 | 6 | true  | 100
}

pub fn Night.number(self) -> Int { Int(self) + 1 }
pub fn Night.next(self) -> Night? { Night.all.get(Int(self) + 1) }

// Each night's queue is longer than any before it, and so are its hall and its quota.
claim every early: Night {
  every late: Night {
    if early.number() < late.number() {
      early.visitors < late.visitors and early.hall < late.hall and early.quota < late.quota
    }
  }
}

// The fans come on the third night and the gardener on the fourth, and both stay.
claim every night: Night {
  (night.fans > 0) == (night.number() >= 3) and night.has_gardener == (night.number() >= 4)
}

// A stink that goes dead straight and touches nobody leaves a road this wide, in centimeters.
pub const widest = 96

// The whole queue would pinch off a third of the lump.
pub fn Night.lump(self) -> Lump {
  // No trail can be longer than the million steps that the claims about places allow for.
  claim result.whole <= 1_000_000 * thinnest

  // Whichever the night, its whole queue takes a third, to within a crumb for each nose.
  claim 0 <= result.whole / 3 - result.pinch_size * @visitors < @visitors

  whole = @hall / step_cm * widest * crumbs_per_cm
  Lump(whole, whole / (3 * @visitors))
}

expect Night.first.lump().whole == 48_000_000
expect Night.fifth.next() == Night.sixth and Night.sixth.next() is none
