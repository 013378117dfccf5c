// Making a save for a page test, and getting at the one that a tab has. A test of the saved text
// itself, such as an old or a damaged one, writes that text out instead of making it here.
import json
import test_tabs { BrowserTab }
import ./progress { GameName, Progress, ordinary }
import ./rules/game { Move }
import ./rules/morning { News }

// This doesn't come from the page's code, so that the tests notice if its key changes.
const key = "please-forward"

// A save that has this game on the desk, and no other.
pub fn save_of(name: GameName, moves: [Move] = [], unread: [News] = []) -> Text {
  var progress = Progress()
  progress.open(name)
  if not moves.is_empty() or not unread.is_empty() {
    expect progress.add_moves(name, [], moves, news: unread)
  }

  json.encode(progress)
}

// The moves of a game in which nothing has been booked before this day.
pub fn nights_until(day: Int) -> List<Move> { List.filled_by(day - 1, i => Move.end_day(i + 1)) }

// A save of ordinary Thaw with just those moves.
pub fn idle_until(day: Int) -> Text { save_of(ordinary(1), moves: nights_until(day)) }

pub fn saved_text(tab: BrowserTab) -> Text? { tab.stored(:local, key) }

pub fn saved_progress(tab: BrowserTab) -> Progress {
  json.decode<Progress>(saved_text(tab) else panic("nothing is saved"))
}

// Saves this text as another tab would. If it isn't heard, the page has missed that save.
pub fn put_save(tab: BrowserTab, text: Str?, is_heard: Bool = true) {
  tab.store(:local, key, text, is_heard: is_heard)
}

pub fn share_save(from: BrowserTab, to: BrowserTab) {
  put_save(to, saved_text(from), is_heard: false)
}
