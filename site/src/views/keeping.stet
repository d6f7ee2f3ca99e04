// The line on an end card that says whether a course is kept, and offers to keep one that isn't.
import ../play
import ../rules/course { Course }
import ../saved
import ./words { race_time }

pub view Keeping(course: Course) {
  live is_kept = saved.courses[Int(course.night)]?.is_same_as(course) == true
  live kept_time = saved.courses[Int(course.night)]?.time()

  <div class="keeping">
    <p class="aside" role="status">
      if play.is_unsaved and @is_kept {
        <strong>"This record couldn’t be saved, and lasts until you leave the course."</strong>
      } else if play.is_unsaved {
        <strong>"This course couldn’t be saved, and lasts until you leave it. "</strong>
      } else if @is_kept {
        "This course is kept."
      }
      if not @is_kept and @kept_time is some(time) {
        "Keeping this one replaces night {course.night.number()}’s course, and its record of {race_time(time)}."
      }
    </p>
    if not @is_kept {
      <button on.click={play.keep_course()}>"Keep this course"</button>
    }
  </div>
}
