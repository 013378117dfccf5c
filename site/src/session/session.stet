// The game that's on the desk, replayed from its saved moves.
import ../rules/game { Move, replay }
import ../rules/morning { News, morning_news }
import ../seasons/seasons { SeasonNumber, season_numbered }
import ./save

pub live game_name = save.progress.game_name()
pub live season_number: SeasonNumber = save.progress.season
live season = season_numbered(@season_number)
live moves_so_far = save.progress.sitting(@game_name).moves
pub live game = replay(@season, @moves_so_far, is_rush: @game_name.is_rush)
pub live office = @game.office

// What's saved may be newer than what this tab shows, so this names the game that it means. It
// returns false if the desk has changed to another game instead.
pub fn play(moves: [Move]) -> Bool {
  if @game.is_over() { return false }
  name = @game_name
  seen = copy @moves_so_far
  after = replay(@season, seen + moves, is_rush: name.is_rush)
  news: List<News> = if after.office.today > @office.today { morning_news(after) } else { [] }
  save.change(it => {
    is_played = it.add_moves(name, seen, moves, news: news)
    if is_played and after.is_over() { it.record_stars(name, after.office.stars()) }
    is_played and it.game_name() == name
  })
}
