// Changing the game under the player, and what each part of the session then forgets. A new var
// that's about one game belongs in `stop_work` or `clear_desk`. The rack isn't in either, since
// departures.stet watches for its own changes.
import ../progress { GameName, Progress }
import ./booking
import ./hand
import ./night_mail
import ./reading
import ./save

pub fn open_game(name: GameName) {
  clear_desk()
  save.change(it => it.open(name))
}

pub fn start_again(name: GameName) {
  clear_desk()
  save.change(it => it.start_again(name))
}

// If the other tab has only read some news, this one carries on as it was.
pub fn follow_other_tab(before: Progress, now: Progress) {
  name = now.game_name()
  if before.game_id() != now.game_id() {
    clear_desk()
  } else if before.sitting(name).moves != now.sitting(name).moves {
    stop_work()
  }
}

// The game has moves that the player hasn't seen, so this drops what they began without them.
fn stop_work() {
  night_mail.call_off()
  hand.forget_choice()
  booking.take_neither_out()
}

// It's another game altogether, so the last one's cards and album go too.
fn clear_desk() {
  stop_work()
  reading.close_all_opened_by_hand()
}
