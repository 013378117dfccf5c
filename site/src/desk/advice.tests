import test_tabs { css, open_tab }
import ../helpers {
  crowd_the_inkle_bag, frozen_copy, go_to_season, pick, room, route, send, sleep_nights, sleep_once,
}
import ../saves { share_save }

with test_tabs

test "the clerk's route replaces the slip only when it's taken, and costs a star" {
  tab = open_tab("/")
  send(tab, 0, ["Inkle"])
  expect tab.count(css(".advised")) == 0
  tab.click("Ask the clerk")
  expect tab.is_visible("The clerk says: Marram → Amble, to meet on Wed 3.")
  expect tab.count(css(".advised")) == 2
  expect tab.texts(css(".docket .outlook")) == ["Not yet set to meet Odile"]
  tab.click("Do that")
  expect tab.is_disabled("Do that")
  sleep_nights(tab, 1)
  sleep_once(tab)
  expect tab.texts(css(".awards li")) == ["★ Delivered", "★ On time", "☆ The clerk helped"]
}

test "the clerk changes his mind when the telegram comes, and not before" {
  tab = open_tab("/")
  pick(tab, 1)
  tab.click("Ask the clerk")
  expect tab.is_visible("The clerk says: Inkle → Eider → Gannet, to meet on Thu 4.")
  tab.click("Do that")
  sleep_nights(tab, 1)
  pick(tab, 1)
  expect tab.is_visible("The clerk says: Jetsam → Kettle → Lull, to meet on Fri 5.")
}

test "the clerk says when a card should stay put, and when he's stumped" {
  tab = open_tab("/")
  send(tab, 0, ["Marram", "Cinder"])
  sleep_nights(tab, 3)
  pick(tab, 0)
  tab.click("Ask the clerk")
  expect tab.is_visible("The clerk says: hold it in Cinder, to meet on Fri 5.")
  sleep_nights(tab, 7)
  pick(tab, 1)
  expect tab.has_text(css(".advice"), "The clerk finds no way")
  expect not tab.is_visible("Ask the clerk")
}

test "in a rush, his advice keeps up as bags fill and empty, and counts the card's places as free" {
  tab = open_tab("/")
  crowd_the_inkle_bag(tab)
  tab.click("Ask the clerk")
  expect tab.has_text(css(".advice"), "Kettle, to meet on Tue 9.")
  pick(tab, 2)
  tab.click("Hold in Farthing")
  pick(tab, 1)
  advice = "The clerk says: Inkle → Jetsam → Kettle, to meet on Sat 6."
  expect tab.is_visible(advice)
  tab.click("Do that")
  expect tab.is_visible(advice) and tab.is_disabled("Do that")
  pick(tab, 2)
  expect room(tab, "inkle") == "Full: Odile, Pim"
  pick(tab, 0)
  expect route(tab) == ["Farthing", "Inkle", "Jetsam"]
}

test "he says for free when there's no room, and a tab that missed the last place can't take it" {
  tab = open_tab("/")
  go_to_season(tab, "Thaw 1903 rush")
  sleep_nights(tab, 10)
  send(tab, 0, ["Brine"])
  frozen = frozen_copy(tab)
  send(tab, 1, ["Brine"])
  pick(tab, 2)
  expect tab.texts(css(".advice > *"))
    == ["The clerk finds no room in the bags that would get there."]
  pick(tab, 3)
  expect tab.has_text(css(".advice"), "The clerk finds no way")

  share_save(tab, frozen)
  pick(frozen, 2)
  expect room(frozen, "brine") == "1 place: Odile"
  frozen.click("Bag to Brine")
  share_save(frozen, tab)
  tab.reload()
  for it in [tab, frozen] {
    pick(it, 2)
    expect room(it, "brine") == "Full: Odile, Pim"
  }
}
