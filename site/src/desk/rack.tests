import test_tabs { css, open_tab }
import ../helpers { card, send, sleep_nights }

with test_tabs

test "the first card is in hand, with the next bag on each line out of the office" {
  tab = open_tab("/")
  expect tab.attribute(card(0), "aria-pressed") == "true"
  expect tab.texts(css(".tag strong")) == ["Brine", "Marram", "Inkle", "Dimity"]
  expect tab.texts(css("[data-bag=dimity] .tag span")) == ["leaves Tue 2", "arrives Wed 3"]
  expect tab.texts(css("[data-bag=brine] .tag span")) == ["leaves tonight", "arrives Tue 2"]
}

test "onward bags are only those that leave after the card arrives" {
  tab = open_tab("/")
  send(tab, 0, ["Brine", "Eider"])
  expect tab.is_visible("Onward bags from Eider, which the card reaches on Thu 4")
  expect tab.texts(css(".tag strong")) == ["Gannet", "Brine", "Inkle"]
  expect tab.texts(css("[data-bag=inkle] .tag span")) == ["leaves Sat 6", "arrives Sun 7"]
}

test "a double click books one bag" {
  tab = open_tab("/")
  tab.double_click("Bag to Brine")
  expect tab.is_visible("Onward bags from Brine, which the card reaches on Tue 2")
}

test "a bag lights up under the pointer, and is out when it comes back to the rack" {
  tab = open_tab("/")
  tab.hover("Bag to Dimity")
  expect tab.texts(css(".sack.aimed strong")) == ["Dimity"]
  tab.click("Bag to Dimity")
  tab.press_in("Undo a bag", "enter")
  expect tab.count(css("[data-bag=dimity]")) == 1 and tab.count(css(".aimed, .aim")) == 0
}

test "the pile says where each card is, and how its chances look" {
  tab = open_tab("/")
  expect tab.is_visible("3 more cards still to come in")
  send(tab, 0, ["Marram", "Amble"])
  expect tab.texts(css(".pile .outlook")) == ["Meets Odile in Amble, Wed 3", "Needs a bag"]
  send(tab, 1, ["Brine", "Eider"])
  sleep_nights(tab, 1)
  expect tab.texts(css(".where")) == ["In Marram", "In Brine"]
  sleep_nights(tab, 1)
  expect tab.texts(css(".where")) == ["At sea, bound for Eider", "At the office"]
  expect tab.texts(css(".pile .due")) == ["Due by Sat 6", "Due by Sat 6"]
  expect tab.texts(css(".today > *")) == ["Wednesday 3 Thaw", "1 of 5 delivered · 9 nights left"]
}

test "no bag is offered that would arrive after the season" {
  tab = open_tab("/")
  sleep_nights(tab, 10)
  send(tab, 0, ["Brine"])
  expect tab.is_visible("No bag from there arrives before the season ends.")
}
