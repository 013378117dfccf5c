import test_tabs { BrowserTab, css, open_tab, wait }
import ./helpers { card, crowd_the_inkle_bag, inked, lane, open_with_saved, sleep_once }
import ./saves { idle_until, saved_text }

with test_tabs

test "README.md's example delivers Odile's first card" {
  tab = open_tab("/")
  expect tab.is_visible("Monday 1 Thaw") and lane(tab, "traveler").has("Amble (Tue 2 to Thu 4)")
  for town in ["Marram", "Amble"] { tab.click("Bag to {town}") }

  expect tab.has_text(card(0), "Meets Odile in Amble, Wed 3")
  sleep_once(tab)
  expect tab.is_visible("from Professor Pim Okoro")
  tab.click("Carry on")
  sleep_once(tab)
  expect tab.is_visible("Delivered in Amble, Wed 3") and tab.texts(css(".score")) == ["★ 3"]
  expect inked(tab, "name") == ["FARTHING", "MARRAM", "AMBLE"]
}

test "the page fits a phone, a tablet and a laptop" {
  tab = open_tab("/")
  (width, height) = each((360, 740), (820, 1100), (1280, 680))
  tab.resize(width, height)
  expect not tab.overflows_horizontally(css("html"))
  expect not tab.overflows_horizontally(css(".docket"))
  expect not tab.bounding_box(css(".map")).overlaps(tab.bounding_box("Bag to Brine"))
}

// Each of these is big enough to press, is within the window's width, and covers none of the
// others.
fn check_controls(tab: BrowserTab, selector: Str, count: Int, width: Int, least: F64) {
  boxes = tab.bounding_boxes(css(selector))
  expect boxes.size == count
  for box in boxes {
    expect box.width >= least and box.height >= least
    expect 0.0 <= box.x and box.x + box.width <= F64(width)
    expect boxes.count(other => other.overlaps(box)) == 1
  }
}

test "a rush's rack and its question are easy to press, on a phone and a laptop" {
  (width, height, least) = each((360, 740, 40.0), (1366, 768, 32.0))
  tab = open_tab("/")
  tab.resize(width, height)
  tab.set_reduced_motion(true)
  crowd_the_inkle_bag(tab)
  expect not tab.overflows_horizontally(css("html"))
  expect not tab.overflows_horizontally(css("[data-bag=inkle] .tag"))
  check_controls(tab, ".rack button", 12, width, least)
  tab.click("Bag to Inkle")
  wait(1s)
  check_controls(tab, "dialog button", 3, width, least)
  expect tab.bounding_boxes(css("dialog button")).all(box => box.y + box.height <= F64(height))
}

test "the orders are easy to press, on a phone and a laptop" {
  (width, height, least) = each((360, 740, 40.0), (1366, 768, 32.0))
  tab = open_tab("/")
  tab.resize(width, height)
  tab.click("Bag to Brine")
  check_controls(tab, ".orders button", 3, width, least)
  tab.click("Put it off")
  expect tab.is_visible("Onward bags from Brine, which the card reaches on Wed 3")
  expect not tab.bounding_box("Put it off").overlaps(tab.bounding_box(css(".dispatch")))
}

test "clicking about at random breaks nothing" {
  set_time_limit(120s)
  tab = open_tab("/")
  tab.set_reduced_motion(true)
  tab.run_random_steps(60)
}

// It's a day whose night brings no news, and the card in hand has a slip that the clerk would
// change.
fn open_on_wednesday(browser: Str, is_motion_reduced: Bool) -> BrowserTab {
  tab = open_with_saved(idle_until(3), browser: browser, is_motion_reduced: is_motion_reduced)
  tab.set_frame_rate(2)
  tab.click("Bag to Inkle")
  tab
}

// "Undo a bag" is left out, since it stays where it is and each press is meant to count.
test "a double click makes the same moves as one click, with or without motion" {
  set_time_limit(120s)
  control = each(
    "Bag to Eider",
    css("[data-town=eider] .dot"),
    "Hold in Farthing",
    "Put it off",
    "Ask the clerk",
    "Do that",
    "Send the night mail",
  )
  is_motion_reduced = each(false, true)
  once = open_on_wednesday("laptop", is_motion_reduced)
  twice = open_on_wednesday("phone", is_motion_reduced)
  if control == "Do that" {
    for tab in [once, twice] { tab.click("Ask the clerk") }
  }

  before = saved_text(once)
  once.click(control)
  twice.double_click(control)
  wait(3s)
  expect saved_text(once) != before
  expect saved_text(twice) == saved_text(once)
}
