// The album and Mute, which the browser keeps between visits. Courses are in kept_courses.stet.
import storage
import ./rules/attempt { Attempt }
import ./rules/score { Album }

live album_slot = storage.slot("album", Album {})
pub live album = @album_slot.value

pub fn enter_score(attempt: Attempt) {
  proved require not attempt.is_rematch

  @album_slot.change(it => it.enter_score(attempt.game))
}

live muted_slot = storage.slot("muted", false)
pub live is_muted = @muted_slot.value

pub fn toggle_mute() { @muted_slot.set(not @is_muted) }
