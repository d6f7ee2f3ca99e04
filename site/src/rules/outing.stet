// The first half of a night, in which the stink goes looking for beetles.
import ./clutter { drop_belongings }
import ./glasshouse { Glasshouse }
import ./happening { Happening }
import ./lump { thinnest }
import ./stink { Stink }
import ./ticks { ticks_per_second }
import ./trail { Trail, step_length }
import ./vector { Vector, toward }
import ./wish { Wish }

// A faint adds to the chain if it comes this soon after the last.
const chain_ticks = ticks_per_second * 8 / 5

pub data Outing { stink: Stink = Stink {}, chain: Int = 0, longest_chain: Int = 0 }
pub type Progress = searching | found_beetles | snapped

// Someone who's still standing is within a graze, and there's a pinch to spare for them.
pub spec fn is_up_a_nose(trail: Trail, house: Glasshouse) -> Bool {
  lump = trail.lump
  lump.whole - lump.pinched - lump.pinch_size >= lump.steps * thinnest
    and any visitor in house.crowd.standing { visitor.nose().distance_to(trail.tip()) < 60.0 }
}

// With no wish, the stink carries on the way that it's going.
pub fn Outing.advance(
  edit self,
  edit trail: Trail,
  edit house: Glasshouse,
  wish: Wish,
  edit happenings: List<Happening>,
) -> Progress {
  claim if result == :searching and is_up_a_nose(trail, house) {
    house.crowd.fallen.size > old house.crowd.fallen.size
  }

  wind = house.wind_at(trail.tip())
  way = if wish is some(aim) {
    aim.unit() + wind * 0.8
  } else {
    toward(@stink.heading) + wind * 0.06
  }

  if not @stink.squirt(edit trail, house.garden, way) { return :snapped }
  @graze(edit trail, edit house, edit happenings)
  house.crowd.barge(trail.tip(), 66.0)
  if trail.tip().x >= house.garden.length { return :found_beetles }

  // It's shown as wide as it would be at the beetles, so it snaps as soon as they're out of reach.
  reach = F64(trail.lump.steps_left()) * step_length
  if reach >= house.garden.length - trail.tip().x { :searching } else { :snapped }
}

fn Outing.graze(
  edit self,
  edit trail: Trail,
  edit house: Glasshouse,
  edit happenings: List<Happening>,
) {
  // Someone faints just when a nose is in reach and there's a pinch to spare, whoever's it is.
  spec tip = old trail.tip()
  spec down = old house.crowd.fallen.size
  claim (house.crowd.fallen.size > down) == is_up_a_nose(old trail, old house)

  // It's that nose's owner who faints, and the stink gets its burst of speed.
  claim if house.crowd.fallen.size > down {
    house.crowd.fallen[down].visitor.nose().distance_to(tip) < 60.0 and @stink.burst == 1.0
  }

  // They fall alone, and right here.
  claim if house.crowd.fallen.size > down {
    house.crowd.fallen.size == down + 1 and identical(house.crowd.fallen[down].belly, tip)
  }

  claim identical(trail.points, old trail.points)

  index = house.crowd.nose_near(trail.tip()) else return

  // A stink with no pinch to spare is too faint to notice.
  if not trail.pinch() { return }
  is_chained = house.crowd.fallen.last() is some(last) and house.tick - last.tick <= chain_ticks
  @chain = if is_chained { @chain + 1 } else { 1 }
  @longest_chain = max(@longest_chain, @chain)
  @stink.burst = 1.0

  heading = toward(@stink.heading)
  visitor = house.crowd.faint(index, trail.tip(), heading, house.tick)
  if drop_belongings(edit house.props, visitor, heading) {
    happenings.push(:pram_loose(visitor.place))
  }

  happenings.push(:fainted(visitor, @chain))
}

// How wide the road home would be if the stink went straight to the beetles from here.
pub fn width_in_prospect(trail: Trail, house: Glasshouse) -> F64 {
  steps_to_come = max(house.garden.length - trail.tip().x, 0.0) / step_length
  trail.lump.width() / (1.0 + steps_to_come / F64(trail.lump.steps))
}
