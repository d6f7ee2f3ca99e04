// What the browser keeps between visits.
import storage
import ./rules/attempt { Attempt }
import ./rules/course { Course }
import ./rules/night { Night }
import ./rules/packing
import ./rules/score { Album }

live album_slot = storage.slot("album", Album {})
pub live album = @album_slot.value

pub fn enter_score(attempt: Attempt) {
  proved require not attempt.is_rematch

  @album_slot.change(it => it.enter_score(attempt.game))
}

// Each night's course has its own key, so that a spoiled one harms nothing else. They aren't slots,
// which would fill the storage with copies of what couldn't be read.
pub const course_prefix = "course/"

// This many letters is about twice a full album.
const album_room = 1000

// In the order of the nights.
pub var courses = Night.all.map(night => load_course(night))

fn load_course(night: Night) -> Course? {
  packing.unpack(try Storage.get(:local, course_prefix + night.name), night)
}

pub fn reread_course(night: Night) { @courses[Int(night)] = load_course(night) }

// For a course that was read, but turns out not to lead to the beetles.
pub fn discard_course(night: Night) {
  _ = Storage.set(:local, course_prefix + night.name, none)
  @courses[Int(night)] = none
}

// Saves a course if it's to be kept, or has beaten its kept record. Returns false if that failed.
pub fn offer_course(course: Course, is_chosen: Bool) -> Bool {
  claim before Storage.set(_, key, _) { key != "album" and last Course.replaces returned true }

  if not course.replaces(load_course(course.night), is_chosen) { return true }

  // Some room is held meanwhile, so that a course never leaves too little for a later best.
  is_saved = Storage.set(:local, "album-room", " ".repeat(album_room))
    and Storage.set(:local, course_prefix + course.night.name, packing.pack(course))
  _ = Storage.set(:local, "album-room", none)
  if is_saved { @courses[Int(course.night)] = course }
  is_saved
}

live muted_slot = storage.slot("muted", false)
pub live is_muted = @muted_slot.value

pub fn toggle_mute() { @muted_slot.set(not @is_muted) }
