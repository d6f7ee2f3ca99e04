// What the browser keeps between visits.
import storage
import ./rules/game { Game }
import ./rules/score { Album }

live album_slot = storage.slot("album", Album {})
pub live album = @album_slot.value

pub fn record(game: Game) { @album_slot.change(it => it.record(game)) }

live muted_slot = storage.slot("muted", false)
pub live is_muted = @muted_slot.value

pub fn toggle_mute() { @muted_slot.set(not @is_muted) }
