// The morning's news.
import json { Json }
import ./game { Game }

// A card's or a telegram's number is its place in the office's list, which only grows at its end.
pub type News = delivery(card: Int) | telegram(number: Int) | album
pub News is Json

// Today's deliveries, then today's telegrams, and at the season's end the album.
pub fn morning_news(game: Game) -> List<News> {
  claim every piece: News { result.has(piece) == is_news(game, piece) }

  office = game.office
  var news = List<News>()
  for number, card in office.cards {
    if card.delivered?.day == office.today { news.push(:delivery(number)) }
  }

  // The office has no reason to read about someone for whom it has no card.
  for number, telegram in office.telegrams {
    has_mail = office.cards.any(card => card.is_open() and card.postcard.to == telegram.sender)
    if telegram.day == office.today and has_mail { news.push(:telegram(number)) }
  }

  if game.is_over() { news.push(:album) }
  news
}

spec fn is_news(game: Game, piece: News) -> Bool {
  office = game.office
  match piece {
    :delivery(number) => office.cards.get(number)?.delivered?.day == office.today
    :telegram(number) => office.telegrams.get(number) is some(telegram)
      and telegram.day == office.today
      and any card in office.cards {
        card.delivered is none and card.postcard.to == telegram.sender
      }
    :album => game.is_over()
  }
}
