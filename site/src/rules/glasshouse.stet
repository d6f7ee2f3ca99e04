// Everything that the stink passes on its way out, and that the beetles meet on their way home.
import ./clutter { Prop }
import ./crowd { Crowd }
import ./garden { Garden, is_floor }
import ./gardener { Gardener, sneezes_at }
import ./happening { Happening }
import ./night { Night }
import ./queue { line_up }
import ./vector { Vector }

pub data Glasshouse {
  garden: Garden,
  crowd: Crowd,
  props: List<Prop>,
  gardener: Gardener?,
  tick: Int = 0,
}

pub fn Glasshouse.new(night: Night) -> Glasshouse {
  // A night has everything that it promises.
  claim result.crowd.standing.size == night.visitors and result.crowd.fallen.is_empty()
  claim result.garden.fans.size == night.fans
  claim (result.gardener is not none) == night.has_gardener

  garden = Garden(night)
  visitors = line_up(night, garden)
  props = clutter.park_prams(visitors)

  // He works between two beds, where the carpet crosses the middle of the hall.
  gardener = if night.has_gardener {
    some(Gardener { beat: garden.carpet.bend * 5.0 })
  } else {
    none
  }

  Glasshouse { garden, crowd: Crowd(visitors), props, gardener }
}

pub fn Glasshouse.wind_at(self, place: Vector) -> Vector {
  @garden.draught_at(place) + (@gardener?.gust_at(place, @tick) else Vector {})
}

pub fn Glasshouse.advance(edit self, edit happenings: List<Happening>) {
  claim identical(@crowd.fallen, old @crowd.fallen)
  claim @crowd.standing.size == old @crowd.standing.size

  // A hat or a pram only comes to rest on the floor, and then it stays put.
  claim @props.size == old @props.size
  claim every i, before in old @props {
    if before.is_rolling() {
      @props[i].is_rolling() or is_floor(@garden, @props[i].place)
    } else {
      identical(@props[i], before)
    }
  }

  @tick += 1
  for edit prop in @props {
    prop.roll(@garden)
    if prop.kind is :pram(_) and prop.is_rolling() { @crowd.barge(prop.place, 70.0) }
  }

  @crowd.buckle(@tick)
  if @gardener is some(gardener) and sneezes_at(@tick) {
    happenings.push(:sneezed(gardener.nose(@tick)))
  }
}
