// Which of each line's bags is out on the rack.
import ../rules/timetable { Bag, Line }
import ./hand
import ./save
import ./session

// The bags that "Later" and "Earlier" have put on the rack, in place of their lines' first.
var stepped_to = Map<Line, Bag>()

live first_bags: List<Bag> = if hand.card is some(card) {
  session.office.bags_for(card)
} else {
  []
}

pub live bags = @first_bags.map(first => @stepped_to.get(first.line) else first)

pub fn step_to(bag: Bag) { @stepped_to[bag.line] = bag }

task go_back_to_first_bags {
  restart on save.progress.game_id(), hand.number, hand.card?.journey, session.office.today

  @stepped_to = Map()
}
