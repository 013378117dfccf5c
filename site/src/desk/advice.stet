// The clerk's advice on the card in hand. Once he has been asked, he keeps it up to date.
import icons { Icon }
import ../rules/calendar { Day, date }
import ../rules/card { Card }
import ../rules/clerk { Route, is_crowded_out }
import ../session/night_mail
import ../session/orders
import ../session/session

pub view Advice(card: Card) {
  <div class="advice">
    if orders.is_clerk_stumped and is_crowded_out(session.office, card) {
      <p>"The clerk finds no room in the bags that would get there."</p>
    } else if orders.is_clerk_stumped {
      <p>"The clerk finds no way to meet the plans that we've been told. He doesn't guess."</p>
    } else if orders.advice is some(route) {
      <p>{in_words(route, session.office.today)}</p>
      <button
        disabled={night_mail.has_gone or route.journey == card.journey}
        on.click={orders.take_advice()}
      >
        "Do that"
      </button>
    } else {
      <button disabled={night_mail.has_gone} on.click={orders.give(:ask_clerk)}>
        <Icon name={icons.glasses}/>"Ask the clerk"
      </button>
      <small>"It costs this card a star."</small>
    }
  </div>
}

fn in_words(route: Route, today: Day) -> Text {
  towns = route.journey.slip(today).map(bag => bag.to.title)
  plan = if towns.is_empty() { "hold it in {route.meeting.town.title}" } else { towns.join(" → ") }
  "The clerk says: {plan}, to meet on {date(route.meeting.day)}."
}
