// The delivered cards in small, and the reckoning at the end of a season.
import ../browser_fixes { is_first_click }
import ../progress { GameName }
import ../rules/card { Card, stars_a_card }
import ../seasons/seasons { SeasonNumber, month_of }
import ../session/reading
import ../session/session
import ../session/switching
import ./stamped_card { StampedCard }

// Each one opens at full size.
pub view DeliveredCards() {
  <ul class="delivered">
    for number, card in session.office.cards key number {
      stop = card.delivered else continue
      <li>
        <button
          class="plain"
          aria-label="Card from {card.postcard.note.signed} to {card.postcard.to.short}"
          on.click={reading.show(:delivery(number))}
        >
          <StampedCard card={card} today={stop.day} month={month_of(session.season_number)}/>
        </button>
        <span class="stars" role="img" aria-label={card.stars().with_noun("star", "stars")}>
          "{"★".repeat(card.stars())}{"☆".repeat(stars_a_card - card.stars())}"
        </span>
      </li>
    }
  </ul>
}

table rank(percent: Int) -> Str {
  100     => "Postmaster General"
  80..=99 => "Inspector of Mails"
  55..=79 => "Senior Sorter"
  25..=54 => "Junior Sorter"
  else    => "Licker of Stamps"
}

pub view Album() {
  live stars = session.office.stars()
  live most = session.game.card_count() * stars_a_card
  live lost = session.office.cards.filter(card => card.is_open())

  <h2>"The end of {session.game_name.title()}"</h2>
  <p class="verdict">
    "★ {@stars} of {@most}. You are appointed " <strong>{rank(@stars * 100 / @most)}</strong> "."
  </p>
  <div class="album"><DeliveredCards/></div>
  if not @lost.is_empty() {
    <p class="lost">"To the Dead Letter Office: {lost_cards(@lost)}."</p>
  }
}

fn lost_cards(cards: [Card]) -> Text {
  cards.map(card => "{card.postcard.to.short}'s card in {card.journey.end().town.title}").join(", ")
}

pub view NextSeasonButton(on.leave) {
  fn go_on(next: GameName) {
    on.leave()
    switching.open_game(next)
  }

  // If the next season is finished too, its own button takes this one's place, so a double click
  // would skip a season.
  if SeasonNumber.of(session.season_number + 1) is some(next) {
    <button
      class="primary"
      on.click={if is_first_click(event) { go_on(GameName { ..session.game_name, season: next }) }}
    >
      "On to {month_of(next)}"
    </button>
  }
}
