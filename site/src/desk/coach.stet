// A line of advice above the map, all through the first season's ordinary game.
import ../progress { ordinary }
import ../rules/card { Card }
import ../rules/office { Office }
import ../session/hand
import ../session/session

pub view Coach() {
  if session.game_name == ordinary(1) {
    <p class="coach" role="status">{next_step()}</p>
  }
}

fn next_step() -> Text {
  if session.game.is_over() {
    return "That was the quiet season. The later ones have more cards."
  }

  if hand.card is some(card) and tip_for(card, session.office) is some(tip) { return tip }
  if hand.next_astray is not none {
    return "That one is set. Another needs you, so press Next card."
  }

  "Nothing else needs doing today. Send the night mail."
}

fn tip_for(card: Card, office: Office) -> Text? {
  name = card.postcard.to.short
  end = card.journey.end()
  has_slip = not card.journey.slip(office.today).is_empty()
  if not office.is_astray(card) { return none }
  if office.today == 1 and card.postcard.to == :odile and not has_slip {
    return "Odile leaves Brine tonight, so aim for where she will be. Drag her card into the bag for Marram."
  }

  if office.telegrams_from(card.postcard.to).size > 1 and not card.journey.bags.is_empty() {
    return "{name}'s plans have changed. Hold the card at its next port, or find it a new way to the tagged dates."
  }

  if has_slip {
    return "The card reaches {end.town.title} on day {end.day}. Add onward bags until it meets {name}, or undo one."
  }

  if card.postcard.to == :bruno and office.today <= 4 {
    return "Bruno will be “by a volcano”, and two towns have one. Which is a single ride from Dimity?"
  }

  "The tags on the map are {name}'s dates. Choose bags that reach one of those towns in time."
}
