import test_tabs { BrowserTab, css, open_tab }
import ../helpers { go_to_season, pick, sleep_nights }

with test_tabs

fn says(tab: BrowserTab, words: Str) -> Bool { tab.has_text(css(".coach"), words) }

test "doing as the coach says gets the first days' cards on their way" {
  tab = open_tab("/")
  expect says(tab, "into the bag for Marram")
  tab.click("Bag to Marram")
  expect says(tab, "reaches Marram on day 2")
  tab.click("Bag to Amble")
  expect says(tab, "press Next card")
  tab.click("Next card")
  expect says(tab, "Pim's dates")
  for town in ["Inkle", "Eider", "Gannet"] { tab.click("Bag to {town}") }

  expect says(tab, "Send the night mail")
  sleep_nights(tab, 1)
  expect says(tab, "Pim's plans have changed")
}

test "the coach explains Bruno's hint while there's time to act on it, and says when it's all over" {
  tab = open_tab("/")
  sleep_nights(tab, 2)
  for is_in_time in [true, true, false] {
    pick(tab, 2)
    expect says(tab, "a single ride from Dimity") == is_in_time
    sleep_nights(tab, 1)
  }

  sleep_nights(tab, 6)
  expect says(tab, "That was the quiet season")
}

test "there's no coach after the first season, or in a rush" {
  tab = open_tab("/")
  go_to_season(tab, each("Haze 1903", "Thaw 1903 rush"))
  expect tab.count(css(".coach")) == 0
}
