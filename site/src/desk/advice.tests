import test_tabs { css, open_tab }
import ../helpers { pick, send, sleep_nights, sleep_once }

with test_tabs

test "the clerk's route replaces the slip only when it's taken, and costs a star" {
  tab = open_tab("/")
  send(tab, 0, ["Inkle"])
  expect tab.count(css(".advised")) == 0
  tab.click("Ask the clerk")
  expect tab.is_visible("The clerk says: Marram → Amble, to meet on Wed 3.")
  expect tab.count(css(".advised")) == 2
  expect tab.texts(css(".docket .outlook")) == ["Not yet set to meet Odile"]
  tab.click("Do that")
  expect tab.is_disabled("Do that")
  sleep_nights(tab, 1)
  sleep_once(tab)
  expect tab.texts(css(".awards li")) == ["★ Delivered", "★ On time", "☆ The clerk helped"]
}

test "the clerk changes his mind when the telegram comes, and not before" {
  tab = open_tab("/")
  pick(tab, 1)
  tab.click("Ask the clerk")
  expect tab.is_visible("The clerk says: Inkle → Eider → Gannet, to meet on Thu 4.")
  tab.click("Do that")
  sleep_nights(tab, 1)
  pick(tab, 1)
  expect tab.is_visible("The clerk says: Jetsam → Kettle → Lull, to meet on Fri 5.")
}

test "the clerk says when a card should stay put, and when he's stumped" {
  tab = open_tab("/")
  send(tab, 0, ["Marram", "Cinder"])
  sleep_nights(tab, 3)
  pick(tab, 0)
  tab.click("Ask the clerk")
  expect tab.is_visible("The clerk says: hold it in Cinder, to meet on Fri 5.")
  sleep_nights(tab, 7)
  pick(tab, 1)
  expect tab.has_text(css(".advice"), "The clerk finds no way")
  expect not tab.is_visible("Ask the clerk")
}
