// A course, and the best run that it has had.
import ./night { Night }
import ./replay { Steering }

// A race that got home. `time` is in hundredths of a second, and `steering` begins with the
// countdown.
pub data Run { time: Int, steering: Steering }

// `way_out` goes from the flower's opening to the beetles, and `id` tells apart two courses that were
// steered alike.
pub data Course { id: Text, night: Night, way_out: Steering, record: Run? = none }

pub fn Course.time(self) -> Int? { @record?.time }

// Enters a run that was made on this course, and returns whether it's a new record.
pub fn Course.enter(edit self, run: Run) -> Bool {
  claim result == (if old @record is some(best) { run.time < best.time } else { true })
  claim identical(self, Course { ..old self, record: if result { some(run) } else { old @record } })

  if @record is some(best) and best.time <= run.time { return false }
  @record = run
  true
}
