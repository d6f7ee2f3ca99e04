// The night's one lump of stink. Whatever the noses haven't pinched off is rolled out evenly along
// the whole trail, so the road has no width of its own: it's worked out from the lump.
//
// Stink is counted in crumbs. A crumb makes one step of road a thousandth of a centimeter wider.

pub const crumbs_per_cm = 1000

// The sausage snaps if it's rolled any thinner than this.
pub const thinnest = 24 * crumbs_per_cm

pub type Lump {
  pub readonly whole: Int,
  pub readonly pinch_size: Int,
  pub readonly pinched: Int,
  pub readonly steps: Int,
}
  claim @pinch_size > 0 and @pinched >= 0 and @steps >= 1
  claim @steps * thinnest + @pinched <= @whole

// A fresh lump is one step long.
pub fn Lump.new(whole: Int, pinch_size: Int) -> Lump {
  require whole >= thinnest and pinch_size > 0

  Lump { whole, pinch_size, pinched: 0, steps: 1 }
}

// How many crumbs there are in each step of the road.
pub fn Lump.thickness(self) -> Int {
  // The road and the pinches add up to the lump, to within a crumb for each step.
  claim result * @steps + @pinched <= @whole < (result + 1) * @steps + @pinched

  // However greedy the stink has been, there's still a road to stand on.
  claim result >= 24_000

  (@whole - @pinched) / @steps
}

// The road's width in centimeters.
pub fn Lump.width(self) -> F64 { F64(@thickness()) / F64(crumbs_per_cm) }

// How much farther it will stretch, if no more is pinched off.
pub fn Lump.steps_left(self) -> Int { (@whole - @pinched) / thinnest - @steps }

// Makes it one step longer, or returns false if that would snap it.
pub fn Lump.stretch(edit self) -> Bool {
  claim result == (old @steps_left() > 0)
  claim @steps == old @steps + (if result { 1 } else { 0 })
  claim @whole == old @whole and @pinched == old @pinched and @pinch_size == old @pinch_size
  claim @thickness() <= old @thickness()

  if (@steps + 1) * thinnest + @pinched > @whole { return false }
  @steps += 1
  true
}

// Gives a nose its pinch, or returns false if there isn't that much to spare.
pub fn Lump.pinch(edit self) -> Bool {
  claim result == (@whole - old @pinched - @pinch_size >= @steps * thinnest)
  claim @pinched == old @pinched + (if result { @pinch_size } else { 0 })
  claim @whole == old @whole and @steps == old @steps and @pinch_size == old @pinch_size
  claim @thickness() <= old @thickness()

  if @steps * thinnest + @pinched + @pinch_size > @whole { return false }
  @pinched += @pinch_size
  true
}
