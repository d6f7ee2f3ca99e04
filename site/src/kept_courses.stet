// The course that the browser keeps for each night, and how every open tab keeps in step with it.
import storage
import ./rules/attempt { Attempt, rematch_on }
import ./rules/course { Course }
import ./rules/night { Night }
import ./rules/packing

// Each night's course has its own key, so that a spoiled one harms nothing else. They aren't slots,
// which would fill the storage with copies of what couldn't be read.
const key_prefix = "course/"

// This many letters is about twice a full album.
const album_room = 1000

// As this tab last saw them, in the order of the nights.
var courses = Night.all.map(night => load(night))

// The last course that was offered, or its record, should have been saved and couldn't be.
pub var is_unsaved = false

// The record of the course that's kept for a night, if one is.
pub fn record_time(night: Night) -> Int? { @courses[Int(night)]?.time() }

pub fn has(course: Course) -> Bool { @courses[Int(course.night)]?.is_same_as(course) == true }

fn load(night: Night) -> Course? {
  packing.unpack(try Storage.get(:local, key_prefix + night.name), night)
}

fn reread(night: Night) { @courses[Int(night)] = load(night) }

// A rematch of that night's course. One that turns out not to lead to the beetles is deleted.
pub fn rematch(night: Night) -> Attempt? {
  reread(night)
  again = rematch_on(try @courses[Int(night)])
  if again is none {
    _ = Storage.set(:local, key_prefix + night.name, none)
    @courses[Int(night)] = none
  }

  again
}

// Takes on any better record that's kept for the attempt's course. A tab that was asleep isn't told
// what others have saved, so it looks whenever that matters.
pub fn catch_up(edit attempt: Attempt) {
  reread(attempt.course.night)
  if @courses[Int(attempt.course.night)] is some(kept) { attempt.hear_of(kept) }
}

// For an attempt that has just ended.
pub fn enter_time(edit attempt: Attempt) {
  catch_up(edit attempt)
  attempt.enter_time()
  offer(attempt.course)
}

// The player has chosen the attempt's course over the one that's kept.
pub fn choose(edit attempt: Attempt) {
  catch_up(edit attempt)
  offer(attempt.course, is_chosen: true)
}

// Tells the attempt's owner when to call `hear_other_tab`.
pub helper watch(on.outside_change) {
  live other_tabs = storage.watch(key_prefix, on.outside_change: on.outside_change())
}

pub fn hear_other_tab(edit attempt: Attempt) {
  catch_up(edit attempt)
  for night in Night.all.filter(it => it != attempt.course.night) { reread(night) }

  // The browser has no lock, so a slower time may have been saved over ours in the same instant.
  if has(attempt.course) { offer(attempt.course) }
}

// Saves a course if it's to be kept, or has beaten its kept record.
fn offer(course: Course, is_chosen: Bool = false) {
  claim before Storage.set(_, key, _) { key != "album" and last Course.replaces returned true }

  @is_unsaved = false
  if not course.replaces(load(course.night), is_chosen) { return }

  // Some room is held meanwhile, so that a course never leaves too little for a later best.
  is_saved = Storage.set(:local, "album-room", " ".repeat(album_room))
    and Storage.set(:local, key_prefix + course.night.name, packing.pack(course))
  _ = Storage.set(:local, "album-room", none)
  if is_saved { @courses[Int(course.night)] = course } else { @is_unsaved = true }
}
