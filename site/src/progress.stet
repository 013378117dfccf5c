// What the browser keeps. A game is saved as its moves, and played back through the rules, so no
// saved text can put a card somewhere that it couldn't have gone.
import json { Json }
import ./rules/game { Move }
import ./rules/morning { News }
import ./seasons/seasons { SeasonNumber }

// `best` is the most stars with which this season has been finished. `unread` is the news that the
// player hasn't closed yet, oldest first.
pub data Sitting is Json {
  moves: List<Move> = [],
  best: Int? = none,
  unread: List<News> = [],
  restarts: Int = 0,
}

// A season that's started again is another game, even if it has the same moves and the same news.
pub data GameId { season: SeasonNumber, restarts: Int }

// Other files can't write `sittings` or build a Progress, so the methods here are all that can
// change a game.
pub type Progress { pub season: SeasonNumber = 1, pub readonly sittings: Map<Int, Sitting> = Map() }
  // Short of starting again, every season's game keeps each move that has been made in it.
  claim every method except [start_again] {
    every number: Int {
      sitting_in(@sittings, number).moves.starts_with(sitting_in(old @sittings, number).moves)
    }
  }
  // Short of that or being read, every piece of news keeps its place in the line.
  claim every method except [start_again, mark_read] {
    every number: Int {
      sitting_in(@sittings, number).unread.starts_with(sitting_in(old @sittings, number).unread)
    }
  }

pub Progress is Json

spec fn sitting_in(sittings: Map<Int, Sitting>, season: Int) -> Sitting {
  sittings.get(season) else Sitting {}
}

pub fn Progress.new() -> Progress { Progress {} }

pub fn Progress.sitting(self, season: Int) -> Sitting { @sittings.get(season) else Sitting {} }

pub fn Progress.game_id(self) -> GameId {
  GameId { season: @season, restarts: @sitting(@season).restarts }
}

// `seen` is the game in which the player chose these moves. Another tab may have changed it since,
// and then they'd mean something else, so this returns false and saves none of them. `news` is what
// they bring.
pub fn Progress.add_moves(
  edit self,
  season: SeasonNumber,
  seen: [Move],
  moves: [Move],
  news: [News] = [],
) -> Bool {
  spec was = old @sitting(season)
  claim result == (was.moves == seen)
  claim @sitting(season).moves == if result { was.moves + moves } else { was.moves }
  claim @sitting(season).unread == if result { was.unread + news } else { was.unread }
  claim @sitting(season).best == was.best and @sitting(season).restarts == was.restarts
  claim keeps_other_seasons(old self, self, season)

  if @sitting(season).moves != seen { return false }
  edit sitting = @sittings.get_or_insert(season, Sitting {})
  sitting.moves.extend(moves)
  sitting.unread.extend(news)
  true
}

// Another tab may have read this piece already, or started the season again, so this names both.
pub fn Progress.mark_read(edit self, game: GameId, piece: News) {
  spec was = old @sitting(game.season)
  claim @sitting(game.season).unread
    == if was.restarts == game.restarts { was.unread.filter(it => it != piece) } else { was.unread }

  // Reading changes no game and no score.
  claim @sitting(game.season) == Sitting { ..was, unread: @sitting(game.season).unread }
  claim keeps_other_seasons(old self, self, game.season)

  if edit @sittings.get(game.season) is some(sitting) and sitting.restarts == game.restarts {
    sitting.unread.retain(it => it != piece)
  }
}

pub fn Progress.record_stars(edit self, season: SeasonNumber, stars: Int) {
  spec was = old @sitting(season)
  claim @sitting(season) == Sitting { ..was, best: max(was.best else 0, stars) }
  claim keeps_other_seasons(old self, self, season)

  edit sitting = @sittings.get_or_insert(season, Sitting {})
  sitting.best = max(sitting.best else 0, stars)
}

pub fn Progress.start_again(edit self, season: SeasonNumber) {
  spec was = old @sitting(season)
  claim @sitting(season).moves.is_empty() and @sitting(season).unread.is_empty()
  claim @sitting(season).best == was.best and @sitting(season).restarts > was.restarts
  claim keeps_other_seasons(old self, self, season)

  edit sitting = @sittings.get_or_insert(season, Sitting {})
  sitting.moves.clear()
  sitting.unread.clear()
  sitting.restarts += 1
}

spec fn keeps_other_seasons(before: Progress, after: Progress, season: Int) -> Bool {
  after.season == before.season and every number: Int {
    number == season or after.sitting(number) == before.sitting(number)
  }
}

const seasons_at_first = 6

// The list always goes one further than the player has.
pub fn Progress.seasons_on_offer(self) -> List<SeasonNumber> {
  furthest: Int = max(@sittings.keys().filter_map(it => SeasonNumber.of(it)).max() else 1, @season)
  var numbers = List<SeasonNumber>()
  for number in 1..=max(furthest + 1, seasons_at_first) {
    numbers.push(SeasonNumber.of(number) else break)
  }

  numbers
}

test "a worse game doesn't replace the best score" {
  var progress = Progress {}
  progress.record_stars(1, 9)
  progress.start_again(1)
  progress.record_stars(1, 4)
  expect progress.sitting(1).best == 9
}

expect Progress { season: 6 }.seasons_on_offer() == [1, 2, 3, 4, 5, 6, 7]

test "going back to an early season keeps the later ones on the list" {
  var progress = Progress { season: 7 }
  expect progress.add_moves(7, [], [:end_day(1)])
  progress.season = 1
  expect progress.seasons_on_offer() == [1, 2, 3, 4, 5, 6, 7, 8]
}

expect Progress { season: 9999 }.seasons_on_offer().last() == 9999
