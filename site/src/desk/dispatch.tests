import test_tabs { css, open_tab, wait }
import ../helpers { card, go_to_season, pick, send, sleep_nights }

with test_tabs

test "the night can't be sent twice, and no bag can be filled once it has gone" {
  tab = open_tab("/")
  tab.click("Send the night mail")
  wait(500ms)
  tab.click("Send the night mail")
  tab.press_in("Bag to Brine", "enter")
  wait(5s)
  expect tab.is_visible("Tuesday 2 Thaw")
  expect tab.texts(css(".where")) == ["At the office", "At the office"]
}

test "Monday night shows Monday's 23 services, Sunday's 2 slow ships, and a card on its train" {
  tab = open_tab("/")
  send(tab, 0, ["Marram"])
  tab.click("Send the night mail")
  wait(750ms)
  expect tab.count(css(".service")) == 25
  expect tab.count(css("[data-piece='0'] .drawing")) == 1
  expect tab.count(css("[data-piece='1'] .drawing")) == 0
  wait(1s)
  expect tab.count(css(".night")) == 0
}

test "with reduced motion, the morning comes at once" {
  tab = open_tab("/")
  tab.set_reduced_motion(true)
  tab.click("Send the night mail")
  expect tab.is_visible("Tuesday 2 Thaw")
}

test "with reduced motion, a double click ends one day" {
  tab = open_tab("/")
  sleep_nights(tab, 2)
  tab.set_reduced_motion(true)
  tab.double_click("Send the night mail")
  expect tab.texts(css(".today strong")) == ["Thursday 4 Thaw"]
}

test "Next card is offered while another card needs attention" {
  tab = open_tab("/")
  send(tab, 0, ["Marram", "Amble"])
  tab.click("Next card")
  expect tab.attribute(card(1), "aria-pressed") == "true"
  expect tab.is_disabled("Next card")
}

test "the orders are disabled during the night, and enabled in the morning" {
  tab = open_tab("/")
  send(tab, 0, ["Marram", "Amble"])
  tab.click("Send the night mail")
  wait(500ms)
  for order in ["Hold in Farthing", "Undo a bag", "Put it off", "Ask the clerk"] {
    expect tab.is_disabled(order)
  }

  wait(2s)
  tab.click("Carry on")
  pick(tab, 0)
  for order in ["Hold in Marram", "Undo a bag", "Put it off", "Ask the clerk"] {
    expect tab.is_enabled(order)
  }
}

type Interruption = reload | choice_of_game | other_tab

test "no order for any card is enabled from dusk on, until the night is interrupted" {
  (is_advised, interruption) = (each(false, true), each(Interruption.all))
  (tab, other) = (open_tab("/"), open_tab("/"))
  for number in [1, 0] {
    send(tab, number, ["Inkle"])
    if is_advised { tab.click("Ask the clerk") }
  }

  orders = css(".docket button:enabled")
  expect tab.count(orders) == 4
  tab.click("Send the night mail")
  for number in [0, 1] {
    pick(tab, number)
    expect tab.count(orders) == 0
    wait(500ms)
  }

  match interruption {
    :reload => tab.reload()
    :choice_of_game => go_to_season(tab, "Thaw 1903")
    :other_tab => send(other, 1, ["Eider"])
  }

  expect tab.count(orders) == 4
  wait(3s)
  expect tab.is_visible("Monday 1 Thaw")
}
