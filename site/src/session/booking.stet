// Choosing a bag for the card in hand, which asks a question first if the bag is full.
import ../rules/timetable { Bag }
import ./hand
import ./night_mail
import ./orders
import ./session

// The full bag that has been chosen, while the question about it is up.
pub var full_bag: Bag? = none

pub fn choose(bag: Bag) {
  if night_mail.has_gone { return }
  if session.office.is_full(bag) { @full_bag = bag } else { orders.give(:book(bag)) }
}

// Gives this card's place in the full bag to the card in hand.
pub fn take_out(other: Int) {
  bag = @full_bag.take() else return
  number = hand.number else return
  hand.pick_up(number)
  _ = session.play([:take_place(number, bag, other)])
}

pub fn take_neither_out() { @full_bag = none }
