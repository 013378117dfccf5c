// A dialog that's taller than the window opens at its top.
import test_tabs { BrowserTab, css, wait }
import ../helpers { card, open_on_touch_screen, pick, sleep_once }

with test_tabs

fn is_in_view(tab: BrowserTab, target: Str) -> Bool {
  wait(500ms)
  (box, frame) = (tab.bounding_box(target), tab.bounding_box(css("dialog")))
  box.y >= frame.y and box.y + box.height <= frame.y + frame.height
}

fn take_all_advice(tab: BrowserTab) {
  for number in 0..5 {
    if tab.count(card(number)) == 0 { continue }
    pick(tab, number)
    if tab.is_visible("Ask the clerk") { tab.press_in("Ask the clerk", "enter") }
    if tab.is_visible("Do that") and tab.is_enabled("Do that") { tab.press_in("Do that", "enter") }
  }
}

test "on a phone, the album opens with the season's result in view" {
  set_time_limit(120s)
  tab = open_on_touch_screen(360, 740)
  while not tab.is_visible("The end of Thaw 1903") {
    take_all_advice(tab)
    sleep_once(tab)
    while tab.is_visible("Carry on") { tab.press("enter") }
  }

  expect tab.texts(css(".verdict")) == ["★ 9 of 15. You are appointed Senior Sorter."]
  expect is_in_view(tab, css("dialog h2")) and is_in_view(tab, css(".verdict"))
  tab.click("Back to the desk")
  tab.click("Open the album")
  expect is_in_view(tab, css("dialog h2")) and is_in_view(tab, css(".verdict"))
}

test "on a phone that's on its side, a telegram opens with its sender in view" {
  tab = open_on_touch_screen(740, 360)
  sleep_once(tab)
  expect is_in_view(tab, css("dialog p", text: "from Professor Pim Okoro"))
}
