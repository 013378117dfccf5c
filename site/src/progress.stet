// What the browser keeps. A game is saved as its moves, and played back through the rules, so no
// saved text can put a card somewhere that it couldn't have gone.
import json { Json }
import ./rules/game { Move }
import ./rules/morning { News }
import ./seasons/seasons { SeasonNumber, title_of }

pub const save_key = "please-forward"

// `best` is the most stars with which this game has been finished. `unread` is the news that the
// player hasn't closed yet, oldest first. To mend a damaged save, salvage.stet finds `moves` by its
// name and by the fields that follow it.
pub data Sitting is Json {
  moves: List<Move> = [],
  best: Int? = none,
  unread: List<News> = [],
  restarts: Int = 0,
}

// One of a season's two games.
pub data GameName { season: SeasonNumber, is_rush: Bool }

pub fn ordinary(season: SeasonNumber) -> GameName { GameName { season, is_rush: false } }

pub fn rush(season: SeasonNumber) -> GameName { GameName { season, is_rush: true } }

pub fn GameName.title(self) -> Text {
  title_of(@season) + if @is_rush { " rush" } else { "" }
}

// A season that's started again is another game, even if it has the same moves and the same news.
pub data GameId { name: GameName, restarts: Int }

// `season` and `is_rush` name the game that's on the desk. Other files can't reach the games, or
// build a Progress, so the methods here are all that can change one.
pub type Progress {
  pub readonly season: SeasonNumber = 1,
  pub readonly is_rush: Bool = false,
  ordinary_games: Map<Int, Sitting> = Map(),
  rush_games: Map<Int, Sitting> = Map(),
}
  // Short of starting again, every game keeps each move that has been made in it.
  claim every method except [start_again, games_like] {
    every key: GameKey {
      game_at(self, key).moves.starts_with(game_at(old self, key).moves)
    }
  }
  // Short of that or being read, every piece of news keeps its place in the line.
  claim every method except [start_again, mark_read, games_like] {
    every key: GameKey {
      game_at(self, key).unread.starts_with(game_at(old self, key).unread)
    }
  }

// These are the names in people's saves. The first is from before there were rushes.
pub Progress is Json {
  ordinary_games as "sittings"
  rush_games as "rushes"
}

// Unlike a GameName, this covers any number that a save may have a game under.
data GameKey { season: Int, is_rush: Bool }

spec fn game_at(progress: Progress, key: GameKey) -> Sitting {
  (if key.is_rush { progress.rush_games } else { progress.ordinary_games }).get(key.season)
    else Sitting {}
}

pub fn Progress.new() -> Progress { Progress {} }

// The ordinary games or the rushes, whichever this game is among. It changes nothing itself, but
// lends a place, so the type's claims have to leave it out. They cover its callers, as long as it
// stays private.
fn Progress.games_like(self, name: GameName) -> edit Map<Int, Sitting> {
  if name.is_rush { @rush_games } else { @ordinary_games }
}

pub fn Progress.sitting(self, name: GameName) -> Sitting {
  @games_like(name).get(name.season) else Sitting {}
}

// The game that's on the desk.
pub fn Progress.game_name(self) -> GameName { GameName { season: @season, is_rush: @is_rush } }

pub fn Progress.open(edit self, name: GameName) {
  claim @game_name() == name and every other: GameName { @sitting(other) == old @sitting(other) }

  @season = name.season
  @is_rush = name.is_rush
}

pub fn Progress.game_id(self) -> GameId {
  GameId { name: @game_name(), restarts: @sitting(@game_name()).restarts }
}

// `seen` is the game in which the player chose these moves. Another tab may have changed it since,
// and then they'd mean something else, so this returns false and saves none of them. `news` is what
// they bring.
pub fn Progress.add_moves(
  edit self,
  name: GameName,
  seen: [Move],
  moves: [Move],
  news: [News] = [],
) -> Bool {
  spec was = old @sitting(name)
  claim result == (was.moves == seen)
  claim @sitting(name).moves == if result { was.moves + moves } else { was.moves }
  claim @sitting(name).unread == if result { was.unread + news } else { was.unread }
  claim @sitting(name).best == was.best and @sitting(name).restarts == was.restarts
  claim keeps_other_games(old self, self, name)

  if @sitting(name).moves != seen { return false }
  edit sitting = @games_like(name).get_or_insert(name.season, Sitting {})
  sitting.moves.extend(moves)
  sitting.unread.extend(news)
  true
}

// Another tab may have read this piece already, or started the season again, so this names both.
pub fn Progress.mark_read(edit self, game: GameId, piece: News) {
  spec was = old @sitting(game.name)
  claim @sitting(game.name).unread
    == if was.restarts == game.restarts { was.unread.filter(it => it != piece) } else { was.unread }

  // Reading changes no game and no score.
  claim @sitting(game.name) == Sitting { ..was, unread: @sitting(game.name).unread }
  claim keeps_other_games(old self, self, game.name)

  if edit @games_like(game.name).get(game.name.season) is some(sitting)
      and sitting.restarts == game.restarts {
    sitting.unread.retain(it => it != piece)
  }
}

pub fn Progress.record_stars(edit self, name: GameName, stars: Int) {
  spec was = old @sitting(name)
  claim @sitting(name) == Sitting { ..was, best: max(was.best else 0, stars) }
  claim keeps_other_games(old self, self, name)

  edit sitting = @games_like(name).get_or_insert(name.season, Sitting {})
  sitting.best = max(sitting.best else 0, stars)
}

pub fn Progress.start_again(edit self, name: GameName) {
  spec was = old @sitting(name)
  claim @sitting(name).moves.is_empty() and @sitting(name).unread.is_empty()
  claim @sitting(name).best == was.best and @sitting(name).restarts > was.restarts
  claim keeps_other_games(old self, self, name)

  edit sitting = @games_like(name).get_or_insert(name.season, Sitting {})
  sitting.moves.clear()
  sitting.unread.clear()
  sitting.restarts += 1
}

spec fn keeps_other_games(before: Progress, after: Progress, name: GameName) -> Bool {
  after.game_name() == before.game_name() and every key: GameKey {
    (key.season == name.season and key.is_rush == name.is_rush)
      or game_at(after, key) == game_at(before, key)
  }
}

const seasons_at_first = 6

// The list always goes one further than the player has.
pub fn Progress.seasons_on_offer(self) -> List<SeasonNumber> {
  begun = @ordinary_games.keys() + @rush_games.keys()
  furthest: Int = max(begun.filter_map(it => SeasonNumber.of(it)).max() else 1, @season)
  var numbers = List<SeasonNumber>()
  for number in 1..=max(furthest + 1, seasons_at_first) {
    numbers.push(SeasonNumber.of(number) else break)
  }

  numbers
}

test "a worse game doesn't replace the best score" {
  var progress = Progress {}
  progress.record_stars(ordinary(1), 9)
  progress.start_again(ordinary(1))
  progress.record_stars(ordinary(1), 4)
  expect progress.sitting(ordinary(1)).best == 9
}

expect Progress { season: 6 }.seasons_on_offer() == [1, 2, 3, 4, 5, 6, 7]

test "going back to an early season keeps the later ones on the list" {
  var progress = Progress { season: 7 }
  expect progress.add_moves(each(ordinary(7), rush(7)), [], [:end_day(1)])
  progress.open(ordinary(1))
  expect progress.seasons_on_offer() == [1, 2, 3, 4, 5, 6, 7, 8]
}

expect Progress { season: 9999 }.seasons_on_offer().last() == 9999
