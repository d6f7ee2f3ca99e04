// What the browser keeps between visits.
import storage
import ./rules/night { Night }
import ./rules/score { Album, Honors }

live album_slot = storage.slot("album", Album {})
pub live album = @album_slot.value

pub fn record(night: Night, honors: Honors) { @album_slot.change(it => it.add(night, honors)) }

live muted_slot = storage.slot("muted", false)
pub live is_muted = @muted_slot.value

pub fn toggle_mute() { @muted_slot.set(not @is_muted) }
