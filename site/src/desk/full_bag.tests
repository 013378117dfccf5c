import test_tabs { BrowserTab, css, open_tab, wait }
import ../helpers {
  card, crowd_the_inkle_bag, frozen_copy, go_to_season, leaves, open_on_touch_screen,
  open_with_saved, pick, room, route, send, sleep_nights,
}
import ../progress { rush }
import ../rules/game { Move }
import ../rules/timetable { Bag }
import ../saves { nights_until, save_of, saved_text, share_save }

with test_tabs

fn crowded() -> BrowserTab {
  tab = open_tab("/")
  crowd_the_inkle_bag(tab)
  tab
}

fn is_asking(tab: BrowserTab) -> Bool { tab.is_visible("Neither") }

fn take_out(tab: BrowserTab, name: Str) { tab.click(css(".rival", showing: name)) }

test "choosing a full bag in any way asks about its two cards, and Escape changes nothing" {
  set_time_limit(120s)
  tab = crowded()
  before = saved_text(tab)
  (target, is_dragged) = (each("Bag to Inkle", css("[data-town=inkle]")), each(false, true))
  if is_dragged { tab.drag(card(1), target) } else { tab.click(target) }
  expect tab.texts(css(".particulars > *")) == [
    "Take out Odile's card", "To Madame Odile Varga", "From Stage door", "Due by Thu 4",
    "Take out Bruno's card", "To Captain Bruno Salt", "From Hilda", "Due by Sat 6",
  ]

  tab.press("escape")
  expect not is_asking(tab)
    and saved_text(tab) == before
    and room(tab, "inkle") == "Full: Odile, Bruno"
  expect tab.attribute(card(1), "aria-pressed") == "true"
}

test "the card in hand gets the place, and undoing that doesn't put the other back" {
  tab = crowded()
  tab.drag(card(1), "Bag to Inkle")
  take_out(tab, "Odile")
  expect tab.has_text(card(0), "Needs a bag") and tab.attribute(card(1), "aria-pressed") == "true"
  expect leaves(tab, "jetsam") == "Thu 4" and room(tab, "jetsam") == "2 places: empty"
  tab.reload()
  pick(tab, 1)
  tab.click("Undo a bag")
  expect room(tab, "inkle") == "1 place: Bruno" and tab.has_text(card(0), "Needs a bag")
}

test "a card that's taken out of an onward bag still travels by its earlier ones" {
  tab = open_tab("/")
  go_to_season(tab, "Thaw 1903 rush")
  send(tab, 1, ["Brine"])
  tab.click("Later bag to Eider")
  expect leaves(tab, "eider") == "Thu 4"
  tab.click("Bag to Eider")
  sleep_nights(tab, 2)
  send(tab, 0, ["Brine", "Eider", "Gannet"])
  send(tab, 2, ["Brine", "Eider"])
  take_out(tab, "Odile")
  pick(tab, 0)
  expect route(tab) == ["Farthing", "Brine"]
  sleep_nights(tab, 3)
  expect tab.is_visible("Saturday 6 Thaw")
  expect tab.texts(css(".where"))[..3] == ["In Brine", "In Eider", "In Eider"]
}

test "by keyboard, a second Enter means neither, and the focus comes back to the rack" {
  tab = crowded()
  tab.press_in("Bag to Inkle", "enter")
  tab.press("enter")
  expect tab.is_focused("Bag to Inkle") and room(tab, "inkle") == "Full: Odile, Bruno"
  for key in ["enter", "shift+tab", "enter"] { tab.press(key) }

  expect tab.has_text(card(2), "Needs a bag") and tab.is_focused(css(".rack"))
  tab.press("tab")
  expect tab.is_focused("Bag to Farthing")
}

test "a double click on a full bag or its town leaves the question unanswered" {
  tab = crowded()
  tab.resize(1366, 768)
  before = saved_text(tab)
  tab.double_click(each("Bag to Inkle", css("[data-town=inkle] .dot")))
  wait(1s)
  expect is_asking(tab) and saved_text(tab) == before
}

test "a finger that drops a card in a full bag leaves the question up" {
  tab = open_on_touch_screen(360, 740)
  crowd_the_inkle_bag(tab)
  tab.finger_down(card(1), 40.0, 40.0)
  wait(1s)
  tab.finger_move("Bag to Inkle", 40.0, 40.0)
  tab.finger_up()
  wait(1s)
  expect is_asking(tab)
}

test "a full bag asks nothing once the night mail has gone" {
  tab = crowded()
  tab.click("Send the night mail")
  wait(500ms)
  tab.press_in("Bag to Inkle", "enter")
  expect not is_asking(tab)
}

test "another tab's changing the game means neither" {
  tab = crowded()
  other = open_tab("/")
  tab.click("Bag to Inkle")
  expect is_asking(tab) and not is_asking(other)
  controls = each(
    "Ask the clerk",
    "Undo a bag",
    "Send the night mail",
    "Seasons,Thaw 1903",
    "Seasons,Start this season again,Start again",
  )
  other.set_frame_rate(2)
  for control in controls.split(',') { other.click(control) }

  wait(3s)
  expect not is_asking(tab) and saved_text(tab)?.contains("take_place") == false
}

test "an answer from a tab that has missed a save takes nothing out" {
  tab = crowded()
  frozen = frozen_copy(tab)
  for it in [tab, frozen] { send(it, 1, ["Inkle"]) }

  take_out(tab, "Odile")
  expect saved_text(tab)?.contains("take_place") == true
  share_save(tab, frozen)
  take_out(frozen, "Bruno")
  expect saved_text(frozen) == saved_text(tab) and not is_asking(frozen)
  expect room(frozen, "inkle") == "Full: Pim, Bruno"
}

test "saved moves can't put a third card in a bag" {
  bag = Bag { line: :penny, from: :farthing, to: :inkle, leaves: 3, arrives: 4 }
  bookings = [0, 2, 1].map(number => Move.order(number, :book(bag)))
  moves = nights_until(3) + bookings + [Move.take_place(1, bag, 1)]
  tab = open_with_saved(save_of(rush(1), moves: moves))
  pick(tab, 1)
  expect room(tab, "inkle") == "Full: Odile, Bruno"
}
