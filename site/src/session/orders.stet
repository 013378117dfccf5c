// The orders that can be given for the card in hand.
import ../rules/card { Order, orders_for }
import ../rules/clerk { Route, suggest }
import ../rules/game { Move }
import ../rules/journey { Journey }
import ../rules/putting_off { put_off }
import ./hand
import ./night_mail
import ./session

// The clerk's route is only shown once he has been asked, but it's free to learn that he has none.
live suggestion: Route? = suggest(session.office, try hand.card)
pub live is_clerk_stumped = @suggestion is none
pub live advice: Route? = if hand.card?.is_advised == true { @suggestion } else { none }

// The journey that "Put it off" would give the card in hand.
live later_journey: Journey? = put_off(session.office, try hand.card)
pub live can_put_off = not night_mail.has_gone and @later_journey is not none

pub fn give(order: Order) { give_all([order]) }

pub fn take_advice() {
  if @advice is some(route) { give_all(orders_for(route.journey, session.office.today)) }
}

pub fn put_it_off() {
  if @later_journey is some(journey) { give_all(orders_for(journey, session.office.today)) }
}

// The card stays in hand, even if it then needs no more attention.
fn give_all(orders: [Order]) {
  if night_mail.has_gone { return }
  number = hand.number else return
  hand.pick_up(number)
  _ = session.play(orders.map(order => Move.order(number, order)))
}
