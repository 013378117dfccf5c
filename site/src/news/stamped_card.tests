import random { Rng }
import test_tabs { BrowserTab, css, open_tab }
import ../helpers { open_with_saved, send, sleep_nights, sleep_once }
import ../progress { ordinary }
import ../rules/game { Game, Move }
import ../rules/journey { Stop, arrival }
import ../saves { save_of }
import ../seasons/seasons { season_numbered }

with test_tabs

fn postmarks_inside(tab: BrowserTab) -> Int {
  card = tab.bounding_box(css("dialog .stamped"))
  tab.bounding_boxes(css("dialog .postmark")).count(
    mark => card.x <= mark.x
      and mark.x + mark.width <= card.x + card.width
      and card.y <= mark.y
      and mark.y + mark.height <= card.y + card.height
  )
}

test "all ten of a card's postmarks are inside its edges" {
  (across, down) = each((1366, 768), (360, 740))
  tab = open_tab("/")
  tab.resize(across, down)
  tab.set_reduced_motion(true)
  for _ in 0..3 { send(tab, 0, ["Brine", "Farthing"]) }

  send(tab, 0, ["Marram", "Cinder", "Marram"])
  sleep_nights(tab, 8)
  sleep_once(tab)
  expect tab.is_visible("Delivered in Marram, Wed 10") and postmarks_inside(tab) == 10
}

// The moves that bring the first card to a new town each morning, and deliver it on the last.
fn longest_chase(game: Game, edit tried: List<Stop>, edit rng: Rng) -> List<Move>? {
  (card, today) = (game.office.cards[0], game.office.today)
  if today == game.office.last_day and not card.is_open() { return [] }
  var bags = game.office.bags_for(card).filter(it => it.arrives == today + 1)
  rng.shuffle(edit bags)
  for bag in bags {
    if tried.has(arrival(bag)) { continue }
    tried.push(arrival(bag))
    moves: List<Move> = [:order(0, :book(bag)), :end_day(today)]
    var next = copy game
    for move in moves { next.play(move) }

    if longest_chase(next, edit tried, edit rng) is some(rest) { return moves + rest }
  }

  none
}

test "no postmark runs over the edge, on a card that has one for every day of a long season" {
  set_time_limit(120s)
  number = each(4, 11, 12, 15, 18)  // Most seasons have no such chase.
  var rng = random.new(number), tried = List<Stop>()
  moves = longest_chase(Game(season_numbered(number)), edit tried, edit rng)
    else panic("no chase is that long")
  saved = save_of(ordinary(number), moves: moves, unread: [:delivery(0)])
  tab = open_with_saved(saved, is_motion_reduced: true)
  expect postmarks_inside(tab) == 18
}
