import test_tabs { BoundingBox, BrowserTab, css, open_tab, wait }
import ../helpers { card, open_on_laptop, open_on_touch_screen, route, sleep_nights }

with test_tabs

fn carry(tab: BrowserTab, number: Int, target: Str) {
  tab.point_at(card(number), 40.0, 40.0)
  tab.pointer_down()
  tab.point_at(card(number), 80.0, 60.0)
  tab.point_at(target, 40.0, 40.0)
}

test "the card that's dragged is the one that's booked, to a bag or to a town" {
  tab = open_on_laptop()
  tab.drag(card(1), "Bag to Inkle")
  tab.drag(card(1), css("[data-town=eider]"))
  expect route(tab) == ["Farthing", "Inkle", "Eider"]
  tab.click(card(0))
  expect route(tab) == ["Farthing"]
}

test "a card that's dragged goes in the later bag that's shown" {
  tab = open_on_laptop()
  tab.click("Later bag to Inkle")
  tab.drag(card(0), each("Bag to Inkle", css("[data-town=inkle]")))
  expect tab.is_visible("Onward bags from Inkle, which the card reaches on Thu 4")
}

test "a card that's dropped anywhere else stays as it was" {
  tab = open_on_laptop()
  tab.drag(card(0), css("[data-town=lull]"))
  tab.drag(card(0), css(".docket"))
  expect route(tab) == ["Farthing"] and tab.count(css(".carried")) == 0
}

test "a card can't be dropped on a town that has been zoomed out of sight" {
  tab = open_on_laptop()
  tab.click("Zoom in")
  tab.click("Zoom in")
  wait(1s)
  town = tab.bounding_box(css("[data-town=marram]"))
  expect not town.overlaps(tab.bounding_box(css(".map")))
  carry(tab, 0, css(".map"))
  tab.point_at(css(".office"), town.x + town.width / 2.0, town.y + town.height / 2.0)
  expect tab.count(css(".carried")) == 1
  tab.pointer_up()
  expect route(tab) == ["Farthing"]
}

test "a bag lights up under a card, and Escape puts the card back" {
  tab = open_on_laptop()
  carry(tab, 0, "Bag to Marram")
  expect tab.count(css(".carried")) == 1 and tab.count(css(".aim")) == 1
  expect tab.texts(css(".sack.aimed strong")) == ["Marram"]
  tab.press("escape")
  tab.pointer_up()
  expect route(tab) == ["Farthing"] and tab.count(css(".carried")) == 0
}

test "a finger rests on a card to lift it" {
  tab = open_on_touch_screen(1180, 800)
  tab.finger_down(card(1), 40.0, 40.0)
  wait(1s)
  tab.finger_move("Bag to Brine", 50.0, 50.0)
  tab.finger_up()
  expect route(tab) == ["Farthing", "Brine"]
}

// The morning puts the first card that needs attention in hand, and that's Odile's.
test "a card that's lifted in the night isn't swapped for another at dawn" {
  tab = open_on_laptop()
  sleep_nights(tab, 2)
  tab.click("Send the night mail")
  carry(tab, 1, css(".map"))
  wait(3s)
  tab.point_at("Bag to Brine", 40.0, 40.0)
  tab.pointer_up()
  expect tab.texts(css(".pile .outlook"))[0] == "Needs a bag"
}

// The addressee of each card that's been put in a bag.
fn booked_cards(tab: BrowserTab) -> List<Text> {
  names = tab.texts(css("[data-card] strong"))
  var booked = List<Text>()
  for i, outlook in tab.texts(css("[data-card] .outlook")) {
    if outlook != "Needs a bag" { booked.push(names[i]) }
  }

  booked
}

type Interruption = quiet_dawn | dawn_with_news | other_tab

// Each of these leaves Odile's card in hand, and Brine's bag where it was.
test "whatever happens during a drag, the drop books the card that was lifted or none" {
  set_time_limit(120s)
  (number, interruption) = (each(0, 1), each(Interruption.all))
  (tab, other) = (open_on_laptop(), open_tab("/"))
  if interruption == :quiet_dawn { sleep_nights(tab, 2) }
  if interruption != :other_tab { tab.click("Send the night mail") }
  carry(tab, number, "Bag to Brine")
  if interruption == :other_tab { other.click("Ask the clerk") }
  wait(2s)

  carried = tab.texts(css(".carried em"))
  tab.pointer_up()

  is_still_held = number == 0 and interruption != :dawn_with_news
  expected: List<Text> = if is_still_held { ["Madame Odile Varga"] } else { [] }
  expect carried == expected
  expect booked_cards(other) == expected
}

fn middle(box: BoundingBox) -> (F64, F64) { (box.x + box.width / 2.0, box.y + box.height / 2.0) }

fn lift_by_finger(tab: BrowserTab) {
  tab.finger_down(card(0), 40.0, 40.0)
  wait(1s)
}

test "on a phone, a card that's dropped on a button isn't booked into the bag behind it" {
  tab = open_on_touch_screen(360, 640)
  (x, y) = middle(tab.bounding_box(each("Send the night mail", "Next card")))
  lift_by_finger(tab)
  tab.finger_move(css(".office"), x, y)
  expect tab.count(css(".carried")) == 1 and tab.count(css(".aim, .aimed, .over-bag")) == 0
  tab.finger_up()
  expect booked_cards(tab) == [] and tab.is_visible("Monday 1 Thaw")
}

test "on a phone, a card that's dropped on the part of a bag that's in view is booked" {
  tab = open_on_touch_screen(360, 740)
  bag = tab.bounding_box("Bag to Marram")
  expect bag.overlaps(tab.bounding_box(css(".dispatch")))
  lift_by_finger(tab)
  tab.finger_move(css(".office"), middle(bag).0, bag.y + 10.0)
  tab.finger_up()
  expect route(tab) == ["Farthing", "Marram"]
}

fn covers(box: BoundingBox, spot: (F64, F64)) -> Bool {
  box.x <= spot.0 <= box.x + box.width and box.y <= spot.1 <= box.y + box.height
}

// Zooms in, and drags the map until this town's dot is at this spot.
fn pan_to(tab: BrowserTab, town: Str, spot: (F64, F64)) {
  marker = css("[data-town={town}] .dot")
  for _ in 0..2 { tab.click("Zoom in") }

  wait(1s)
  (from, dot) = (middle(tab.bounding_box(css(".map"))), middle(tab.bounding_box(marker)))
  tab.point_at(css(".office"), from.0, from.1)
  tab.pointer_down()
  tab.point_at(css(".office"), from.0 + spot.0 - dot.0, from.1 + spot.1 - dot.1)
  wait(1s)
  tab.pointer_up()
  wait(1s)
  expect covers(tab.bounding_box(marker), spot)
}

test "a card that's dropped on the coach's words isn't booked to the town behind them" {
  tab = open_on_laptop()
  spot = middle(tab.bounding_box(css(".coach")))
  pan_to(tab, "brine", spot)
  carry(tab, 0, css(".map"))
  tab.point_at(css(".office"), spot.0, spot.1)
  tab.pointer_up()
  expect booked_cards(tab) == []
}

// Carries Odile's card over 25 spots of a bag or a town. It should light up at just those that are
// in its frame and under nothing. This returns how many those are.
fn spots_in_view(tab: BrowserTab, kind: Str, town: Str, frame: Str) -> Int {
  (box, window) = (tab.bounding_box(css("[data-{kind}={town}]")), tab.bounding_box(css(frame)))
  in_front = tab.bounding_boxes(css(".dispatch, .zoomable-buttons"))
  carry(tab, 0, css(".masthead"))
  var count = 0
  for i in 0..25 {
    spot =
      (box.x + box.width * (0.1 + 0.2 * F64(i % 5)), box.y + box.height * (0.1 + 0.2 * F64(i / 5)))
    tab.point_at(css(".office"), spot.0, spot.1)
    is_in_view = covers(window, spot) and not in_front.any(it => covers(it, spot))
    expect tab.count(css(".aimed[data-bag={town}]")) == if is_in_view { 1 } else { 0 }
    if is_in_view { count += 1 }
  }

  count
}

test "a town is a target just where it's in view, whatever the map has moved it behind" {
  set_time_limit(120s)
  (town, cover) = each(("brine", css(".coach")), ("inkle", "Zoom in"), ("inkle", "Show all"))
  tab = open_on_laptop()
  pan_to(tab, town, middle(tab.bounding_box(cover)))
  expect 0 < spots_in_view(tab, "town", town, ".chart") < 25
}

test "a bag is a target just where it's in view" {
  tab = open_tab("/")
  tab.resize(360, 720)
  expect 0 < spots_in_view(tab, "bag", each("brine", "inkle"), ".rack") < 25
}

test "all of a town is a target, even where the map draws a traveler, a card or a tag" {
  tab = open_on_laptop()
  tab.click("Bag to Brine")
  town = each("farthing", "amble", "eider")
  expect spots_in_view(tab, "town", town, ".chart") == 25
}

test "a bag that a button comes to cover stops lighting up, though the card keeps still" {
  tab = open_tab("/")
  tab.resize(360, 740)
  tab.scroll_by(css(".masthead"), 0.0, 90.0)
  wait(1s)
  carry(tab, 0, "Bag to Marram")
  expect tab.count(css(".aim")) == 1
  tab.resize(360, 560)
  wait(100ms)
  expect tab.count(css(".carried")) == 1 and tab.count(css(".aim")) == 0
}
