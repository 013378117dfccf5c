// Dragging a card to a bag, or to the town on the map that the bag goes to.
import browser
import page
import extra/sortable/dragging
import ../art/portraits { Stamp }
import ../rules/timetable { Bag }
import ../session/booking
import ../session/departures
import ../session/hand
import ../session/reading

var hovered: Bag? = none
var under_card: Bag? = none
var lifted: Int? = none

live drag = dragging.drag<Int>(
  on.lift: lift(value),
  on.follow: follow(),
  on.drop: drop(),
  on.cancel: @under_card = none,
)

// During a drag, the morning or another tab may put a different card in hand, or news on top of it.
live can_drop = @lifted == hand.number and reading.showing is none
pub live is_carrying = @drag.is_lifted and @can_drop

// The bag that the player is about to choose, if it's still on the rack.
pub live aimed: Bag? =
  departures.bags.first_where(bag => bag == if @is_carrying { @under_card } else { @hovered })

pub fn press(number: Int, event: PointerEvent) { @drag.begin(number, event.handle) }

pub fn put_back() {
  @drag.stop()
  @under_card = none
}

pub fn hover(bag: Bag?) { @hovered = bag }

fn lift(number: Int) {
  @lifted = number
  hand.pick_up(number)
}

// What's under a pointer that keeps still can change too, at dawn or as the page scrolls.
task keep_following {
  run while @drag.is_lifted

  loop {
    _ = await Window.next_frame()
    follow()
  }
}

// Only what's in front counts. A town has all of its box, whatever the map draws there.
fn follow() {
  front = document.element_from_point(@drag.pointer.x, @drag.pointer.y)
  is_on_map = front?.closest("#islands") is not none
  @under_card = departures.bags.first_where(
    bag => front?.closest("[data-bag={bag.to.name}]") is not none
      or (is_on_map and is_over("[data-town={bag.to.name}]"))
  )
}

fn drop() {
  follow()
  if @under_card.take() is some(bag) and @can_drop { booking.choose(bag) }
}

fn is_over(selector: Str) -> Bool {
  box = page.rect(selector) else return false
  box.x <= @drag.pointer.x <= box.x + box.width and box.y <= @drag.pointer.y <= box.y + box.height
}

// The card as it follows the pointer.
pub view CarriedCard() {
  if @is_carrying and hand.card is some(card) {
    <div
      class="carried"
      class.over-bag={@aimed is not none}
      aria-hidden="true"
      style.left="{@drag.pointer.x}px"
      style.top="{@drag.pointer.y}px"
    >
      <em>{card.postcard.to.name_in_full}</em>
      <Stamp traveler={card.postcard.to}/>
    </div>
  }
}
