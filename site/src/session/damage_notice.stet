// Telling the player that the save is damaged, once for each damaged text.
import storage
import widgets/toasts
import ../progress { save_key }
import ../salvage { is_sound, read_save }

// The saved text that this tab last wrote or looked over.
var checked_text: Text? = none

task check_on_opening { check_save() }

// The slot in save.stet doesn't tell of another tab's text if it can't read it.
live other_tabs = storage.watch(save_key, on.outside_change: check_save())

pub fn check_save() {
  text = Storage.get(:local, save_key) else return
  if text == @checked_text { return }
  @checked_text = text
  if is_sound(text) { return }
  notice = if read_save(text) is none {
    "Your save couldn't be read."
  } else {
    "Some of your save couldn't be read."
  }

  toasts.show(notice, kind: :warning, duration: 0s)
}

// What this tab has just saved needs no looking over.
pub fn mark_checked() { @checked_text = Storage.get(:local, save_key) }
