import test_tabs { BrowserTab, css, open_tab }
import ../helpers { inked, send, sleep_nights, sleep_once }

with test_tabs

test "a delivered card has a postmark for each stop, and none for a stop that it never made" {
  tab = open_tab("/")
  send(tab, 0, ["Marram", "Amble", "Cinder"])
  sleep_nights(tab, 1)
  sleep_once(tab)
  expect tab.is_visible("Delivered in Amble, Wed 3")
  expect inked(tab, "name") == ["FARTHING", "MARRAM", "AMBLE"]
  expect inked(tab, "date") == ["MON1THAW", "TUE2THAW", "WED3THAW"]
  expect tab.texts(css("dialog del")) == ["Farthing", "Marram"]
  expect tab.texts(css(".awards li")) == ["★ Delivered", "★ On time", "★ All your own work"]
}

test "a town that a card visits twice marks it twice, and a late card loses a star" {
  tab = open_tab("/")
  send(tab, 0, ["Brine", "Farthing", "Marram", "Cinder"])
  sleep_nights(tab, 3)
  sleep_once(tab)
  expect inked(tab, "name") == ["FARTHING", "BRINE", "FARTHING", "MARRAM", "CINDER"]
  expect tab.texts(css(".awards li")) == ["★ Delivered", "☆ Due Thu 4", "★ All your own work"]
}

test "a card that's early waits for its traveler" {
  tab = open_tab("/")
  send(tab, 0, ["Marram", "Cinder"])
  sleep_nights(tab, 3)
  expect tab.texts(css(".where")).first() == "In Cinder"
  sleep_once(tab)
  expect tab.is_visible("Delivered in Cinder, Fri 5")
  expect inked(tab, "date") == ["MON1THAW", "TUE2THAW", "WED3THAW"]
}

// Odile's and Bruno's cards are both delivered in Cinder on day 5.
fn after_two_deliveries() -> BrowserTab {
  tab = open_tab("/")
  send(tab, 0, ["Marram", "Cinder"])
  sleep_nights(tab, 2)
  send(tab, 2, ["Marram", "Cinder"])
  sleep_nights(tab, 1)
  sleep_once(tab)
  tab
}

fn addressee(tab: BrowserTab) -> List<Text> { tab.texts(css("dialog .address strong")) }

test "a double click doesn't skip the next piece of news" {
  tab = after_two_deliveries()
  expect addressee(tab) == ["Madame Odile Varga"]
  tab.double_click("Carry on")
  expect addressee(tab) == ["Captain Bruno Salt"]
}

test "the delivered card that's clicked is the one that opens" {
  tab = after_two_deliveries()
  while tab.is_visible("Carry on") { tab.click("Carry on") }

  tab.click(css(".keepsakes li:last-child button"))
  expect addressee(tab) == ["Captain Bruno Salt"]
}
