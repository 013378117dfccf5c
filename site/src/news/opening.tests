// A dialog that's taller than the window opens at its top.
import test_tabs { BrowserTab, css, wait }
import ../helpers { crowd_the_inkle_bag, open_on_touch_screen, sleep_once, take_all_advice }

with test_tabs

fn is_in_view(tab: BrowserTab, target: Str) -> Bool {
  wait(500ms)
  (box, frame) = (tab.bounding_box(target), tab.bounding_box(css("dialog")))
  box.y >= frame.y and box.y + box.height <= frame.y + frame.height
}

test "on a phone, the album opens with the season's result in view" {
  set_time_limit(120s)
  tab = open_on_touch_screen(360, 740)
  while not tab.is_visible("The end of Thaw 1903") {
    take_all_advice(tab, 5)
    sleep_once(tab)
    while tab.is_visible("Carry on") { tab.press("enter") }
  }

  expect tab.texts(css(".verdict")) == ["★ 9 of 15. You are appointed Senior Sorter."]
  expect is_in_view(tab, css("dialog h2")) and is_in_view(tab, css(".verdict"))
  tab.click("Back to the desk")
  tab.click("Open the album")
  expect is_in_view(tab, css("dialog h2")) and is_in_view(tab, css(".verdict"))
}

test "on a phone that's on its side, a telegram opens with its sender in view" {
  tab = open_on_touch_screen(740, 360)
  sleep_once(tab)
  expect is_in_view(tab, css("dialog p", text: "from Professor Pim Okoro"))
}

fn is_at_top(tab: BrowserTab) -> Bool {
  wait(500ms)
  tab.bounding_box(css("dialog > :first-child")).y >= tab.bounding_box(css("dialog")).y
}

type Closing = enter | escape | button

fn close(tab: BrowserTab, closing: Closing) {
  if closing == :button {
    tab.click(css("dialog footer button:first-child"))
  } else {
    tab.press(closing.name)
  }
}

test "every piece of a season's news opens at its top, and closes in each way" {
  set_time_limit(120s)
  closing = each(Closing.all)
  tab = open_on_touch_screen(740, 360)
  var pieces = 0
  while tab.is_enabled("Send the night mail") {
    take_all_advice(tab, 5)
    sleep_once(tab)
    if closing == :escape { tab.reload() }
    while tab.count(css("dialog")) > 0 {
      expect is_at_top(tab)
      close(tab, closing)
      pieces += 1
    }
  }

  expect pieces >= 8

  // The album gives way to a card that's opened from it, and then comes back.
  tab.click("Open the album")
  tab.click(css(".album li:last-child button"))
  for piece in [".tilted", ".album"] {
    expect tab.count(css(piece)) == 1 and is_at_top(tab)
    close(tab, closing)
  }

  expect tab.count(css("dialog")) == 0
}

test "every other dialog opens at its top" {
  tab = open_on_touch_screen(each(568, 740), 320)
  crowd_the_inkle_bag(tab)
  for control in ["Timetable", "Seasons", "How to play", "Bag to Inkle"] {
    tab.click(control)
    expect is_at_top(tab)
    tab.press("escape")
  }
}
