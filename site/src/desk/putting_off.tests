import test_tabs { BrowserTab, css, open_tab, wait }
import ../helpers {
  card, frozen_copy, go_to_season, lane, leaves, pick, room, send, sleep_nights, sleep_once,
}
import ../saves { share_save }

with test_tabs

fn outlook(tab: BrowserTab) -> Text { tab.texts(css(".docket .outlook")).join("") }

fn where_is(tab: BrowserTab, number: Int) -> Text {
  tab.texts(css("[data-card='{number}'] .where")).join("")
}

test "a card that's put off keeps its connection, and all three stars" {
  tab = open_tab("/")
  send(tab, 0, ["Brine", "Amble"])
  tab.click("Put it off")
  expect outlook(tab) == "Meets Odile in Amble, Thu 4"
  expect tab.attribute(card(0), "aria-pressed") == "true"
  sleep_nights(tab, 1)
  expect where_is(tab, 0) == "At the office"
  sleep_nights(tab, 1)
  sleep_once(tab)
  expect tab.is_visible("Delivered in Amble, Thu 4") and tab.texts(css(".score")) == ["★ 3"]
  expect tab.attribute(css("dialog .stamped > svg"), "aria-label")
    == "Postmarked Farthing Mon 1, Brine Wed 3, Amble Thu 4"
}

test "each press is one bag later until the line's last, which is saved and can be undone" {
  tab = open_tab("/")
  expect tab.is_disabled("Put it off")
  send(tab, 0, ["Inkle"])
  tab.double_click("Put it off")
  expect lane(tab, "mail") == ["Farthing (Mon 1 to Wed 3)", "Inkle (Thu 4 to Fri 12)"]
  for (left, came) in [("Fri 5", "Sat 6"), ("Mon 8", "Tue 9"), ("Wed 10", "Thu 11")] {
    tab.click("Put it off")
    expect lane(tab, "mail") == ["Farthing (Mon 1 to {left})", "Inkle ({came} to Fri 12)"]
  }

  expect tab.is_disabled("Put it off")
  tab.reload()
  pick(tab, 0)
  expect tab.is_visible("Onward bags from Inkle, which the card reaches on Thu 11")
  tab.click("Undo a bag")
  expect outlook(tab) == "Needs a bag"
}

test "a card at sea is put off at its next port" {
  tab = open_tab("/")
  send(tab, 1, ["Brine", "Eider"])
  sleep_nights(tab, 2)
  pick(tab, 1)
  expect where_is(tab, 1) == "At sea, bound for Eider" and tab.is_disabled("Put it off")
  tab.click("Bag to Gannet")
  tab.click("Put it off")
  for place in ["In Eider", "In Eider", "In Gannet"] {
    sleep_nights(tab, 1)
    expect where_is(tab, 1) == place
  }
}

test "in a rush, a card that's put off gives up one place and takes another" {
  tab = open_tab("/")
  go_to_season(tab, "Thaw 1903 rush")
  sleep_nights(tab, 2)
  for number in [2, 0] { send(tab, number, ["Inkle"]) }

  tab.click("Put it off")
  pick(tab, 1)
  expect room(tab, "inkle") == "1 place: Bruno"
  tab.click("Later bag to Inkle")
  expect leaves(tab, "inkle") == "Fri 5" and room(tab, "inkle") == "1 place: Odile"
  tab.click("Earlier bag to Inkle")
  tab.click("Bag to Inkle")
  expect tab.count(css("dialog")) == 0
  expect lane(tab, "mail") == ["Farthing (Wed 3)", "Inkle (Thu 4 to Fri 12)"]
}

test "in a rush, a full bag is passed over with no question, and keeps its cards" {
  tab = open_tab("/")
  go_to_season(tab, "Thaw 1903 rush")
  sleep_nights(tab, 2)
  for number in [0, 2, 1] {
    send(tab, number, ["Inkle", "Jetsam"])
    tab.click("Put it off")
  }

  expect tab.count(css("dialog")) == 0
  expect lane(tab, "mail")
    == ["Farthing (Wed 3 to Mon 8)", "Inkle (Tue 9)", "Jetsam (Wed 10 to Fri 12)"]
  for number in [0, 2] {
    pick(tab, number)
    expect lane(tab, "mail")
      == ["Farthing (Wed 3 to Fri 5)", "Inkle (Sat 6)", "Jetsam (Sun 7 to Fri 12)"]
  }
}

test "it's disabled once an onward bag would outlast the season, though the first wouldn't" {
  tab = open_tab("/")
  send(tab, 0, ["Inkle", "Eider"])
  for _ in 0..3 { tab.click("Put it off") }

  expect lane(tab, "mail")
    == ["Farthing (Mon 1 to Mon 8)", "Inkle (Tue 9)", "Eider (Wed 10 to Fri 12)"]
  expect tab.is_disabled("Put it off")
  tab.click("Undo a bag")
  expect lane(tab, "mail") == ["Farthing (Mon 1 to Mon 8)", "Inkle (Tue 9 to Fri 12)"]
  expect tab.is_enabled("Put it off")
}

test "the clerk's advice stands, and brings back a card that was put off" {
  tab = open_tab("/")
  sleep_nights(tab, 7)
  pick(tab, 4)
  for control in ["Ask the clerk", "Do that", "Put it off"] { tab.press_in(control, "enter") }

  expect outlook(tab) == "Meets Odile late in Marram, Thu 11"
  expect tab.is_visible("The clerk says: Marram, to meet on Tue 9.")
  tab.click("Do that")
  expect outlook(tab) == "Meets Odile in Marram, Tue 9"
}

test "putting off the clerk's route in a rush moves each onward bag as far as it must" {
  tab = open_tab("/")
  go_to_season(tab, "Gale 1903 rush")
  expect tab.is_visible("Monday 1 Gale")
  tab.press_in(css("[data-card]", showing: "Pim"), "enter")
  for control in ["Ask the clerk", "Do that"] { tab.press_in(control, "enter") }

  expect lane(tab, "mail") == [
    "Farthing (Mon 1)",
    "Inkle (Tue 2)",
    "Eider (Wed 3)",
    "Gannet (Thu 4)",
    "Hush (Fri 5 to Thu 18)",
  ]

  tab.click("Put it off")
  expect lane(tab, "mail") == [
    "Farthing (Mon 1 to Wed 3)",
    "Inkle (Thu 4 to Fri 5)",
    "Eider (Sat 6)",
    "Gannet (Sun 7 to Tue 9)",
    "Hush (Wed 10 to Thu 18)",
  ]
}

test "another tab sees it, and one that missed it doesn't put the card off twice" {
  tab = open_tab("/")
  send(tab, 0, ["Brine"])
  (other, frozen) = (open_tab("/"), frozen_copy(tab))
  tab.click("Put it off")
  wednesday = "Onward bags from Brine, which the card reaches on Wed 3"
  expect other.is_visible(wednesday)

  share_save(tab, frozen)
  expect not frozen.is_visible(wednesday)
  frozen.click("Put it off")
  share_save(frozen, tab)
  tab.reload()
  expect tab.is_visible(wednesday) and frozen.is_visible(wednesday)
}

test "it's too late once the night mail has gone" {
  tab = open_tab("/")
  send(tab, 0, ["Brine"])
  tab.click("Send the night mail")
  wait(500ms)
  expect tab.is_disabled("Put it off")
  wait(5s)
  expect where_is(tab, 0) == "In Brine"
}

test "the keyboard keeps its place at the last bag, and an extra press does nothing" {
  key = each("enter", "space")
  tab = open_tab("/")
  send(tab, 0, ["Inkle"])
  tab.focus("Undo a bag")
  tab.press("tab")
  for _ in 0..5 { tab.press(key) }

  expect lane(tab, "mail") == ["Farthing (Mon 1 to Wed 10)", "Inkle (Thu 11 to Fri 12)"]
  expect tab.is_focused(css(".orders"))
}
