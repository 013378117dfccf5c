// The card in hand, which is the one that the bags, the diary and the orders are for.
import ../rules/card { Card }
import ./session

// The card that was last picked up. If there's none, or it has been delivered, the first that needs
// attention is in hand.
var chosen: Int? = none

pub live number: Int? = if session.game.is_over() { none } else { card_to_work_on() }
pub live card: Card? = session.office.cards.get(try @number)

// The next card after the one in hand that needs attention, going round to the start.
pub live next_astray: Int? = astray_after(try @number)

pub fn pick_up(number: Int) { @chosen = number }

pub fn pick_up_first_astray() {
  if first_astray() is some(number) { @chosen = number }
}

pub fn forget_choice() { @chosen = none }

fn card_to_work_on() -> Int? {
  cards = session.office.cards
  if @chosen is some(number) and cards.get(number)?.is_open() == true { return number }
  first_astray() else try cards.find_where(it => it.is_open())
}

fn first_astray() -> Int? {
  session.office.cards.find_where(it => session.office.is_astray(it))
}

fn astray_after(number: Int) -> Int? {
  office = session.office
  for step in 1..office.cards.size {
    other = (number + step) % office.cards.size
    if office.is_astray(office.cards[other]) { return other }
  }

  none
}
