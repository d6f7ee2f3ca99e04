// A course, and the best run that it has had.
import ./game { Game }
import ./night { Night }
import ./replay { Steering, replayed }

// A race that got home. `time` is in hundredths of a second, and `steering` begins with the
// countdown.
pub data Run { time: Int, steering: Steering }

// `way_out` goes from the flower's opening to the beetles, and `id` tells apart two courses that
// were steered alike.
pub data Course { id: Text, night: Night, way_out: Steering, record: Run? = none }

pub fn Course.time(self) -> Int? { @record?.time }

// Its record's steering gets home on this course, in just the record's time.
pub spec fn has_true_record(course: Course) -> Bool {
  start = replayed(Game(course.night), course.way_out)
  course.record is some(best) and replayed(start, best.steering).race_time() == best.time
}

// Enters a run that was made on this course, and returns whether it's a new record.
pub fn Course.enter(edit self, run: Run) -> Bool {
  claim result == (if old @record is some(best) { run.time < best.time } else { true })
  claim identical(self, Course { ..old self, record: if result { some(run) } else { old @record } })

  if @record is some(best) and best.time <= run.time { return false }
  @record = run
  true
}

pub fn Course.is_same_as(self, other: Course) -> Bool {
  @id == other.id and @night == other.night and @way_out == other.way_out
}

// Whether it's to be saved in the place of whatever is `kept` for its night. `is_chosen` says that
// the player has asked to keep it.
pub fn Course.replaces(self, kept: Course?, is_chosen: Bool) -> Bool {
  // Nobody loses a kept course without asking to, or finds that its record has got slower. What
  // makes a course the same is spelled out, so that a slip in `is_same_as` can't hide here.
  claim result
    == (@record is some(mine)
      and if kept is some(other) and other.record is some(best) {
        is_same = @id == other.id and @night == other.night and @way_out == other.way_out
        if is_same { mine.time < best.time } else { is_chosen }
      })

  time = @time() else return false
  other = kept else return true
  kept_time = other.time() else return true
  if @is_same_as(other) { time < kept_time } else { is_chosen }
}
