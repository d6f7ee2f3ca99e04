// The line on an end card that says whether a course is kept, and offers to keep one that isn't.
import ../kept_courses
import ../play
import ../rules/course { Course }
import ./words { race_time }

pub view Keeping(course: Course) {
  live is_kept = kept_courses.has(course)
  live kept_time = kept_courses.record_time(course.night)

  // The card may appear under a thumb that's still pressing to dash.
  var is_ready = false

  task get_ready {
    await sleep(1s)
    @is_ready = true
  }

  <div class="keeping">
    <p class="aside" role="status">
      if kept_courses.is_unsaved and @is_kept {
        <strong>"This record couldn’t be saved, and lasts until you leave the course."</strong>
      } else if kept_courses.is_unsaved {
        <strong>"This course couldn’t be saved, and lasts until you leave it. "</strong>
      } else if @is_kept {
        "This course is kept."
      }
      if not @is_kept and @kept_time is some(time) {
        "Keeping this one replaces night {course.night.number()}’s course, and its record of {race_time(time)}."
      }
    </p>
    if not @is_kept { <KeepButton is_ready={@is_ready}/> }
  </div>
}

// A press counts only if it began on the button while that was ready. Until then it can still have
// the focus and take a tap, so that neither slips to a button that would leave the course.
view KeepButton(is_ready: Bool) {
  // A click comes just after its pointer is lifted, and not every browser says which that was.
  var timely_pointers = Set<Int>()
  var was_timely = false

  fn press_key(event: KeyEvent) {
    if event.key is "Enter" | " " and (event.repeat or not is_ready) { event.prevent_default() }
  }

  fn click(event: PointerEvent) {
    is_by_pointer = event.click_count > 0
    if is_ready and (@was_timely or not is_by_pointer) { play.keep_course() }
  }

  <button
    aria-disabled={not is_ready}
    on.pointerdown={if is_ready { @timely_pointers.add(event.id) }}
    on.pointerup={@was_timely = @timely_pointers.swap_remove(event.id)}
    on.keydown={press_key(event)}
    on.click={click(event)}
  >
    "Keep this course"
  </button>
}
