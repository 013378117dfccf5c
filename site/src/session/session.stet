// The game that's being played, and the card that the player is working on.
import ../progress { GameId, GameName, Progress }
import ../rules/card { Card, Order, orders_for }
import ../rules/clerk { Route, suggest }
import ../rules/game { Move, replay }
import ../rules/journey { Journey }
import ../rules/morning { News, morning_news }
import ../rules/putting_off { put_off }
import ../rules/timetable { Bag, Line }
import ../seasons/seasons { SeasonNumber, season_numbered }
import ./save

const night_length = 1500.0  // In milliseconds.

var chosen: Int? = none

// The bags that "Later" and "Earlier" have put on the rack, in place of their lines' first.
var stepped_to = Map<Line, Bag>()

// The full bag that has been chosen for the card in hand, while the question about it is up.
pub var full_bag: Bag? = none

// How much of the night has passed, from 0 to 1. It's 0 in the daytime.
pub var night = 0.0

// Once the night mail has gone, it's too late for any order.
pub live takes_orders = not send_night_mail.running

// The cards and the album that have been opened by hand, the latest first.
var opened: List<News> = []

// What the dialog shows. `unread_in` is the game whose news it is, or none if it was opened by
// hand.
pub data Showing { piece: News, unread_in: GameId? }

pub live game_name = save.progress.game_name()
pub live season_number: SeasonNumber = save.progress.season
live season = season_numbered(@season_number)

pub live game =
  replay(@season, save.progress.sitting(@game_name).moves, is_rush: @game_name.is_rush)

pub live office = @game.office

pub live showing: Showing? = if @opened.first() is some(piece) {
  Showing { piece, unread_in: none }
} else {
  Showing {
    piece: try save.progress.sitting(@game_name).unread.first(),
    unread_in: save.progress.game_id(),
  }
}

// The number of the card that the bags and the diary are shown for.
pub live number_in_hand: Int? = if @game.is_over() { none } else { card_to_work_on() }
pub live in_hand: Card? = @office.cards.get(try @number_in_hand)
live first_bags: List<Bag> = if @in_hand is some(card) { @office.bags_for(card) } else { [] }
pub live bags = @first_bags.map(first => @stepped_to.get(first.line) else first)

task go_back_to_first_bags {
  restart on save.progress.game_id(), @number_in_hand, @in_hand?.journey, @office.today

  @stepped_to = Map()
}

// The clerk's route is only shown once he has been asked, but it's free to learn that he has none.
live suggestion: Route? = suggest(@office, try @in_hand)
pub live is_clerk_stumped = @suggestion is none
pub live advice: Route? = if @in_hand?.is_advised == true { @suggestion } else { none }

// The journey that "Put it off" would give the card in hand.
live later_journey: Journey? = put_off(@office, try @in_hand)
pub live can_put_off = @takes_orders and @later_journey is not none

// The next card after the one in hand that needs attention, going round to the start.
pub live next_astray: Int? = astray_after(try @number_in_hand)

fn astray_after(number: Int) -> Int? {
  for step in 1..@office.cards.size {
    other = (number + step) % @office.cards.size
    if @office.is_astray(@office.cards[other]) { return other }
  }

  none
}

fn card_to_work_on() -> Int? {
  if @chosen is some(number) and @office.cards.get(number)?.is_open() == true { return number }
  first_astray() else try @office.cards.find_where(card => card.is_open())
}

fn first_astray() -> Int? { @office.cards.find_where(card => @office.is_astray(card)) }

// What's saved may be newer than what this tab shows, so this names the game that it means. It
// returns false if the desk has changed to another game instead.
fn play(moves: [Move]) -> Bool {
  if @game.is_over() { return false }
  name = @game_name
  seen = copy save.progress.sitting(name).moves
  after = replay(@season, seen + moves, is_rush: name.is_rush)
  news: List<News> = if after.office.today > @office.today { morning_news(after) } else { [] }
  save.change(it => {
    is_played = it.add_moves(name, seen, moves, news: news)
    if is_played and after.is_over() { it.record_stars(name, after.office.stars()) }
    is_played and it.game_name() == name
  })
}

pub fn open_game(name: GameName) {
  clear_desk()
  save.change(it => it.open(name))
}

pub fn start_again(name: GameName) {
  clear_desk()
  save.change(it => it.start_again(name))
}

// If the other tab has only read some news, this one carries on as it was.
pub fn follow_other_tab(before: Progress, now: Progress) {
  name = now.game_name()
  if before.game_id() != now.game_id() {
    clear_desk()
  } else if before.sitting(name).moves != now.sitting(name).moves {
    stop_work()
  }
}

// Forgets whatever was going on, since it's about a game that's no longer the one on the desk.
fn clear_desk() {
  stop_work()
  @opened = []
}

fn stop_work() {
  send_night_mail.stop()
  @night = 0.0
  @chosen = none
  @full_bag = none
}

pub fn pick_up(number: Int) { @chosen = number }

pub fn step_to(bag: Bag) { @stepped_to[bag.line] = bag }

pub fn choose(bag: Bag) {
  if not @takes_orders { return }
  if @office.is_full(bag) { @full_bag = bag } else { give(:book(bag)) }
}

// Gives this card's place in the full bag to the card in hand.
pub fn take_out(other: Int) {
  bag = @full_bag.take() else return
  number = @number_in_hand else return
  @chosen = number
  _ = play([:take_place(number, bag, other)])
}

pub fn take_neither_out() { @full_bag = none }

pub fn give(order: Order) { give_all([order]) }

pub fn take_advice() {
  if @advice is some(route) { give_all(route.orders(@office.today)) }
}

pub fn put_it_off() {
  if @later_journey is some(journey) { give_all(orders_for(journey, @office.today)) }
}

// Gives orders for the card in hand, which then stays in hand.
fn give_all(orders: [Order]) {
  if not @takes_orders { return }
  number = @number_in_hand else return
  @chosen = number
  _ = play(orders.map(order => Move.order(number, order)))
}

// The day only ends once the night has been shown, so that the map can't give away the morning.
pub action send_night_mail() {
  skip if running

  day = @office.today
  if not Window.matches_media("(prefers-reduced-motion: reduce)") {
    dusk = await Window.next_frame()
    while @night < 1.0 {
      @night = min((await Window.next_frame() - dusk) / night_length, 1.0)
    }
  }

  @night = 0.0
  if play([:end_day(day)]) and first_astray() is some(number) { @chosen = number }
}

pub fn show(piece: News) { @opened.insert(0, piece) }

// It's given what the player saw, since by now the desk may have caught up with another tab.
pub fn close(seen: Showing) {
  if seen.unread_in is some(id) {
    save.change(it => it.mark_read(id, seen.piece))
  } else {
    @opened.retain(piece => piece != seen.piece)
  }
}
