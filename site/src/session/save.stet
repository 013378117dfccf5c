// The save in the browser, which every tab shares.
import storage
import ../progress { Progress, save_key }
import ../salvage { read_save }
import ./damage_notice
import ./switching

live slot = storage.slot(save_key, Progress(), from_text: read_save, on.outside_change: catch_up())

// Every game, as this tab has it now.
pub live progress = @slot.value

// The slot says that another tab has changed it, but not how. This is what it had before.
var before_outside_change = @slot.value

// `make_change` is given the newest save, which may be one that this tab hasn't shown yet.
pub fn change<R: Owned>(make_change: pure fn(edit Progress) -> R) -> R {
  damage_notice.check_save()  // This tab may have missed the text that it's about to replace.
  answer = @slot.change(make_change)
  @before_outside_change = @progress
  damage_notice.mark_checked()
  answer
}

fn catch_up() {
  switching.follow_other_tab(@before_outside_change, @progress)
  @before_outside_change = @progress
}
