// An order stays under the finger that gave it.
import test_tabs { BoundingBox, BrowserTab, css, wait }
import ../helpers { lane, open_on_touch_screen, send, sleep_nights, sleep_once }
import ../saves { idle_until }

with test_tabs

type Edge = top | foot

// Scrolls the page as far as it can toward having this control at the window's top, or just above
// "Send the night mail".
fn scroll_to(tab: BrowserTab, control: Str, edge: Edge) {
  wait(500ms)
  box = tab.bounding_box(control)
  y = if edge == :top { 2.0 } else { tab.bounding_box(css(".dispatch")).y - box.height - 2.0 }
  tab.scroll_by(css(".office"), 0.0, box.y - y)
  wait(500ms)
}

// Taps a spot in the window, whatever is there by now, and waits too long for a double tap.
fn tap_spot(tab: BrowserTab, box: BoundingBox, across: F64 = 0.5) {
  page = tab.bounding_box(css(".office"))
  tab.finger_down(css(".office"), box.x + box.width * across, box.y + box.height / 2.0 - page.y)
  tab.finger_up()
  wait(700ms)
}

test "on a phone, one tap too many on Put it off costs no star" {
  tab = open_on_touch_screen(360, 740, saved: idle_until(10))
  send(tab, 2, ["Brine"])
  scroll_to(tab, "Put it off", :foot)
  spot = tab.bounding_box("Put it off")
  for _ in 0..2 { tap_spot(tab, spot, across: 0.25) }

  expect lane(tab, "mail") == ["Farthing (Wed 10 to Thu 11)", "Brine (Fri 12)"]
  expect tab.is_visible("Ask the clerk") and tab.is_disabled("Put it off")
  sleep_nights(tab, 2)
  expect tab.has_text(css(".verdict"), "★ 2 of 15.")
}

test "on a phone, two taps on Undo a bag take off two bags" {
  tab = open_on_touch_screen(360, 740, saved: idle_until(10))
  send(tab, 2, ["Brine", "Farthing"])
  scroll_to(tab, "Put it off", :foot)
  spot = tab.bounding_box("Undo a bag")
  for _ in 0..2 { tap_spot(tab, spot) }

  expect lane(tab, "mail") == ["Farthing (Wed 10 to Fri 12)"]
}

fn is_same_place(one: BoundingBox, other: BoundingBox) -> Bool {
  (one.x - other.x).abs() < 1.0 and (one.y - other.y).abs() < 1.0
}

// Between them, these routes change the coach's words, the outlooks, and the rack and its heading.
test "each order stays where it is for as long as it's tapped, wherever the page is scrolled" {
  set_time_limit(120s)
  (width, height, edge) = each((360, 740, Edge.foot), (360, 740, Edge.top), (740, 360, Edge.top))
  (day, number, towns) = each((1, 0, ["Inkle", "Eider"]), (10, 2, ["Brine", "Farthing"]))
  tab = open_on_touch_screen(width, height, saved: idle_until(day))
  for order in ["Undo a bag", "Hold in Farthing", "Put it off"] {
    send(tab, number, if day == 10 and order == "Put it off" { towns[..1] } else { towns })
    scroll_to(tab, order, edge)
    spot = tab.bounding_box(order)
    expect tab.is_enabled(order)
    while tab.is_enabled(order) {
      tap_spot(tab, spot)
      expect is_same_place(tab.bounding_box(order), spot)
    }
  }
}

fn places_at_each_width(tab: BrowserTab, control: Str) -> List<BoundingBox> {
  [320, 360, 436, 640, 800].map(width => {
    tab.resize(width, 900)
    tab.bounding_box(control)
  })
}

test "a telegram's Hold in stays where it is, however its card's outlook changes" {
  tab = open_on_touch_screen(360, 740, saved: idle_until(7))
  send(tab, 0, ["Brine", "Farthing", "Marram"])
  sleep_once(tab)
  hold = css("[data-affected='0'] button", showing: "Hold in")
  before = places_at_each_width(tab, hold)
  expect tab.texts(css(".affected .outlook"))[0] == "Meets Odile late in Marram, Thu 11"
  tab.click(hold)
  expect places_at_each_width(tab, hold) == before
}
