import test_tabs { BrowserTab, css, open_tab }
import ../helpers {
  card, crowd_the_inkle_bag, go_to_season, leaves, pick, room, send, sleep_nights, sleep_once,
  start_season_again,
}
import ../saves { saved_text }

with test_tabs

test "the first card is in hand, with the next bag on each line out of the office" {
  tab = open_tab("/")
  expect tab.attribute(card(0), "aria-pressed") == "true"
  expect tab.texts(css(".tag strong")) == ["Brine", "Marram", "Inkle", "Dimity"]
  expect tab.texts(css("[data-bag=dimity] .tag span")) == ["leaves Tue 2", "arrives Wed 3"]
  expect tab.texts(css("[data-bag=brine] .tag span")) == ["leaves tonight", "arrives Tue 2"]
}

test "onward bags are only those that leave after the card arrives" {
  tab = open_tab("/")
  send(tab, 0, ["Brine", "Eider"])
  expect tab.is_visible("Onward bags from Eider, which the card reaches on Thu 4")
  expect tab.texts(css(".tag strong")) == ["Gannet", "Brine", "Inkle"]
  expect tab.texts(css("[data-bag=inkle] .tag span")) == ["leaves Sat 6", "arrives Sun 7"]
}

test "a double click books one bag" {
  tab = open_tab("/")
  tab.double_click("Bag to Brine")
  expect tab.is_visible("Onward bags from Brine, which the card reaches on Tue 2")
}

test "a bag lights up under the pointer, and is out when it comes back to the rack" {
  tab = open_tab("/")
  tab.hover("Bag to Dimity")
  expect tab.texts(css(".sack.aimed strong")) == ["Dimity"]
  tab.click("Bag to Dimity")
  tab.press_in("Undo a bag", "enter")
  expect tab.count(css("[data-bag=dimity]")) == 1 and tab.count(css(".aimed, .aim")) == 0
}

test "no bag is offered that would arrive after the season" {
  tab = open_tab("/")
  sleep_nights(tab, 10)
  send(tab, 0, ["Brine"])
  expect tab.is_visible("No bag from there arrives before the season ends.")
}

test "Later and Earlier step through a line's bags, stop at each end, and book nothing" {
  tab = open_tab("/")
  expect leaves(tab, "inkle") == "tonight" and tab.is_disabled("Earlier bag to Inkle")
  for day in ["Wed 3", "Fri 5", "Mon 8", "Wed 10"] {
    tab.click("Later bag to Inkle")
    expect leaves(tab, "inkle") == day
  }

  expect tab.is_disabled("Later bag to Inkle") and leaves(tab, "marram") == "tonight"
  expect tab.texts(css(".tag strong")) == ["Brine", "Marram", "Inkle", "Dimity"]
  for day in ["Mon 8", "Fri 5", "Wed 3", "tonight"] {
    tab.click("Earlier bag to Inkle")
    expect leaves(tab, "inkle") == day
  }

  expect tab.is_disabled("Earlier bag to Inkle") and saved_text(tab) is none
}

test "choosing a town takes the later bag that's shown for it" {
  tab = open_tab("/")
  tab.click("Later bag to Marram")
  tab.click(css("[data-town=marram]"))
  expect leaves(tab, "cinder") == "Thu 4" and tab.is_disabled("Earlier bag to Cinder")
  tab.click("Bag to Cinder")
  expect tab.texts(css(".docket .outlook")) == ["Meets Odile late in Cinder, Fri 5"]
  sleep_nights(tab, 3)
  sleep_once(tab)
  expect tab.is_visible("Delivered in Cinder, Fri 5") and tab.texts(css(".score")) == ["★ 2"]
  expect tab.attribute(css("dialog .stamped > svg"), "aria-label")
    == "Postmarked Farthing Mon 1, Marram Thu 4, Cinder Fri 5"
}

type Change = card_in_hand | booked_bags | day | season | other_game | fresh_start

test "the rack goes back to its first bags after a change, even one that's then undone" {
  tab = open_tab("/")
  for _ in 0..3 { tab.click("Later bag to Brine") }

  expect leaves(tab, "brine") == "Thu 4"
  match each(Change.all) {
    :card_in_hand => for number in [1, 0] { pick(tab, number) }
    :booked_bags => for control in ["Bag to Brine", "Undo a bag"] { tab.click(control) }
    :day => sleep_nights(tab, 1)
    :season => go_to_season(tab, "Blossom 1903")
    :other_game => go_to_season(tab, "Thaw 1903 rush")
    :fresh_start => start_season_again(tab)
  }

  expect tab.attribute(card(0), "aria-pressed") == "true" and leaves(tab, "brine") == "tonight"
}

test "a later bag stays out if the same card is picked up, the clerk is asked or another is booked" {
  (tab, other) = (open_tab("/"), open_tab("/"))
  tab.click("Later bag to Brine")
  pick(tab, 0)
  tab.click("Ask the clerk")
  send(other, 1, ["Inkle"])
  expect leaves(tab, "brine") == "Tue 2"
}

test "the keyboard keeps its place at a line's last bag, and an extra Enter books nothing" {
  tab = open_tab("/")
  tab.focus("Later bag to Inkle")
  for _ in 0..5 { tab.press("enter") }

  expect leaves(tab, "inkle") == "Wed 10"
  tab.press("tab")
  tab.press("enter")
  expect tab.is_visible("Onward bags from Inkle, which the card reaches on Thu 11")
}

test "in a rush, each bag says how much room it has, and whose cards are in it" {
  tab = open_tab("/")
  crowd_the_inkle_bag(tab)
  expect room(tab, "inkle") == "Full: Odile, Bruno" and room(tab, "brine") == "2 places: empty"
  expect tab.attribute("Bag to Inkle", "aria-description")
    == "By ship. Leaves tonight, arrives Thu 4. Full, with Odile's card and Bruno's card."
  tab.click("Later bag to Inkle")
  expect leaves(tab, "inkle") == "Fri 5" and room(tab, "inkle") == "2 places: empty"
}

test "in an ordinary game, three cards go in one bag with no question" {
  tab = open_tab("/")
  crowd_the_inkle_bag(tab, title: "Thaw 1903")
  expect room(tab, "inkle") == ""
  tab.click("Bag to Inkle")
  expect tab.count(css("dialog")) == 0
  sleep_nights(tab, 1)
  expect tab.texts(css(".where"))[..3] == ["In Inkle", "In Inkle", "In Inkle"]
}

test "a card has its place however far ahead it's booked, and gives it up when it's delivered" {
  tab = open_tab("/")
  go_to_season(tab, "Thaw 1903 rush")
  send(tab, 0, ["Marram", "Amble", "Cinder"])
  send(tab, 1, ["Marram", "Amble"])
  expect leaves(tab, "cinder") == "Thu 4" and room(tab, "cinder") == "1 place: Odile"
  sleep_nights(tab, 2)
  pick(tab, 1)
  expect tab.texts(css(".score")) == ["★ 3"]
  expect leaves(tab, "cinder") == "Thu 4" and room(tab, "cinder") == "2 places: empty"
}
