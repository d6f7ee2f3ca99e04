// A course as the text that's saved. Playing it through would take too long for a page that's
// opening, so it has a checksum to show whether it has been spoiled.
import bytes { Bytes }
import codec
import crc
import ./course { Course, Run }
import ./game { countdown_ticks }
import ./night { Night }
import ./replay { Steering }
import ./vector { xy }
import ./wish { Wish }

// A wish, and the ticks that it was held for. Its every bit is kept, or a replay would drift.
data Hold { wish: (F64, F64)?, ticks: u16 }

data Parcel is Bytes { id: Text, night: Night, way_out: List<Hold>, time: Int, run: List<Hold> }

// This begins every run that has been saved since there were flying starts. A new field would make
// the course unreadable to an older page that's still open, which would then save another over it.
const flying_start_mark = Hold { wish: none, ticks: 0 }

pub fn pack(course: Course) -> Text {
  claim identical(unpack(result, course.night), some(course))

  best = course.record else panic("only a course with a record is kept")
  var packed = bytes.encode(Parcel {
    id: course.id,
    night: course.night,
    way_out: holds_in(course.way_out),
    time: best.time,
    run: [flying_start_mark] + holds_in(best.steering),
  })

  packed.put_be32(crc.crc32(0, packed))
  codec.base64(packed)
}

pub fn unpack(text: Str, night: Night) -> Course? {
  claim if result is some(course) { course.night == night and course.record is not none }

  packed = try codec.from_base64_exact(text, codec.base64_standard)
  end = packed.size - 4
  if end < 0 or packed.be32(end) != crc.crc32(0, packed[..end]) { return none }
  parcel = try bytes.try_decode<Parcel>(packed[..end])
  if parcel.night != night { return none }
  var record = Run { time: parcel.time, steering: steering_of(parcel.run) }

  // An older run's countdown earned nothing, and mustn't earn its ghost a flying start now.
  if parcel.run.first() != flying_start_mark {
    record.steering[..min(countdown_ticks, record.steering.size)].fill(none)
  }

  Course { id: parcel.id, night, way_out: steering_of(parcel.way_out), record }
}

// The steering that some holds stand for.
spec fn spelled_out(holds: [Hold]) -> [Wish] { holds.flat_map(hold => wishes_in(hold)) }

spec fn wishes_in(hold: Hold) -> [Wish] {
  range_list(0, hold.ticks).map(_ => hold.wish.map(((x, y)) => xy(x, y)))
}

fn holds_in(steering: [Wish]) -> List<Hold> {
  claim identical(spelled_out(result), steering)

  var holds = List<Hold>()
  for tick, aim in steering {
    // The holds so far stand for the ticks so far.
    invariant identical(spelled_out(holds), steering[..tick])

    wish = aim.map(it => (it.x, it.y))
    if holds.last() is some(last)
        and last.ticks < u16.max_value()
        and bits_of(last.wish) == bits_of(wish) {
      spec held = copy last
      spec earlier = holds[..holds.size - 1]
      holds[holds.size - 1].ticks += 1
      spec longer = holds[holds.size - 1]
      prove identical(holds, earlier + [longer])
      prove identical(wishes_in(longer), wishes_in(held) + [aim])
      prove identical(spelled_out(holds), spelled_out(earlier) + wishes_in(longer))
    } else {
      holds.push(Hold { wish, ticks: 1 })
    }
  }

  holds
}

fn bits_of(wish: (F64, F64)?) -> (u64, u64)? { wish.map(((x, y)) => (x.bits(), y.bits())) }

fn steering_of(holds: [Hold]) -> Steering {
  claim identical(result, spelled_out(holds))

  holds.flat_map(hold => List.filled(hold.ticks, hold.wish.map(((x, y)) => xy(x, y))))
}
