// What's up in the news dialog: anything that has been opened by hand, and then the unread news.
import ../progress { GameId }
import ../rules/morning { News }
import ./save
import ./session

// The cards and the album that have been opened by hand, the latest first.
var opened: List<News> = []

// `unread_in` is the game whose news it is, or none if it was opened by hand.
pub data Showing { piece: News, unread_in: GameId? }

pub live showing: Showing? = if @opened.first() is some(piece) {
  Showing { piece, unread_in: none }
} else {
  Showing {
    piece: try save.progress.sitting(session.game_name).unread.first(),
    unread_in: save.progress.game_id(),
  }
}

pub fn show(piece: News) { @opened.insert(0, piece) }

// It's given what the player saw, since by now the desk may have caught up with another tab.
pub fn close(seen: Showing) {
  if seen.unread_in is some(id) {
    save.change(it => it.mark_read(id, seen.piece))
  } else {
    @opened.retain(piece => piece != seen.piece)
  }
}

pub fn close_all_opened_by_hand() { @opened = [] }
