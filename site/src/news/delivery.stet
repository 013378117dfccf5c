// A delivered card, with what its traveler said and the stars that it earned.
import ../art/portraits { Medallion }
import ../rules/calendar { date }
import ../rules/card { Card }
import ../rules/journey { Stop }
import ./stamped_card { StampedCard }

pub view Delivery(card: Card, stop: Stop, month: Str) {
  live traveler = card.postcard.to

  <h2>"Delivered in {stop.town.title}, {date(stop.day)}"</h2>
  <div class="tilted"><StampedCard card={card} today={stop.day} month={month}/></div>
  <div class="reply">
    <svg viewBox="-22 -22 44 44" role="img" aria-label="{@traveler.short} says">
      <Medallion traveler={@traveler}/>
    </svg>
    <q>{card.postcard.note.reply}</q>
  </div>
  <ul class="awards">
    <Award is_won won="Delivered" lost=""/>
    <Award is_won={card.is_on_time()} won="On time" lost="Due {date(card.postcard.due)}"/>
    <Award is_won={not card.is_advised} won="All your own work" lost="The clerk helped"/>
  </ul>
}

view Award(is_won: Bool, won: Str, lost: Str) {
  <li class.won={is_won}>
    if is_won { "★ {won}" } else { "☆ {lost}" }
  </li>
}
