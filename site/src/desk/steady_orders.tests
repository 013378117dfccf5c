// An order stays under the finger that gave it.
import test_tabs { BoundingBox, BrowserTab, css, wait }
import ../helpers { idle_until, open_on_touch_screen, send, sleep_nights }

with test_tabs

// Scrolls the page until this control is just above "Send the night mail".
fn scroll_to_foot(tab: BrowserTab, control: Str) {
  wait(1s)
  (box, foot) = (tab.bounding_box(control), tab.bounding_box(css(".dispatch")))
  tab.scroll_by(css(".dispatch"), 0.0, box.y + box.height + 2.0 - foot.y)
  wait(1s)
}

// Taps a spot in the window, whatever is there by now, and waits too long for a double tap.
fn tap_spot(tab: BrowserTab, box: BoundingBox, across: F64 = 0.5) {
  page = tab.bounding_box(css(".office"))
  tab.finger_down(css(".office"), box.x + box.width * across, box.y + box.height / 2.0 - page.y)
  tab.finger_up()
  wait(700ms)
}

fn stays(tab: BrowserTab) -> Text { tab.texts(css(".lane.mail p")).join(", ") }

test "on a phone, one tap too many on Put it off costs no star" {
  tab = open_on_touch_screen(360, 740, saved: idle_until(10))
  send(tab, 2, ["Brine"])
  scroll_to_foot(tab, "Put it off")
  spot = tab.bounding_box("Put it off")
  for _ in 0..2 { tap_spot(tab, spot, across: 0.25) }

  expect stays(tab) == "Farthing (Wed 10 to Thu 11), Brine (Fri 12)"
  expect tab.is_visible("Ask the clerk") and tab.is_disabled("Put it off")
  sleep_nights(tab, 2)
  expect tab.has_text(css(".verdict"), "★ 2 of 15.")
}

test "on a phone, two taps on Undo a bag take off two bags" {
  tab = open_on_touch_screen(360, 740, saved: idle_until(10))
  send(tab, 2, ["Brine", "Farthing"])
  scroll_to_foot(tab, "Put it off")
  spot = tab.bounding_box("Undo a bag")
  for _ in 0..2 { tap_spot(tab, spot) }

  expect stays(tab) == "Farthing (Wed 10 to Fri 12)"
}
