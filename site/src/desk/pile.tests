import test_tabs { css, open_tab }
import ../helpers { send, sleep_nights }

with test_tabs

test "the pile says where each card is, and how its chances look" {
  tab = open_tab("/")
  expect tab.is_visible("3 more cards still to come in")
  send(tab, 0, ["Marram", "Amble"])
  expect tab.texts(css(".pile .outlook")) == ["Meets Odile in Amble, Wed 3", "Needs a bag"]
  send(tab, 1, ["Brine", "Eider"])
  sleep_nights(tab, 1)
  expect tab.texts(css(".where")) == ["In Marram", "In Brine"]
  sleep_nights(tab, 1)
  expect tab.texts(css(".where")) == ["At sea, bound for Eider", "At the office"]
  expect tab.texts(css(".pile .due")) == ["Due by Sat 6", "Due by Sat 6"]
  expect tab.texts(css(".today > *")) == ["Wednesday 3 Thaw", "1 of 5 delivered · 9 nights left"]
}
