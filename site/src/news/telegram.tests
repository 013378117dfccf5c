import test_tabs { BrowserTab, css, open_tab }
import ../helpers { card, go_to_season, pick, route, send, sleep_nights, sleep_once }

with test_tabs

fn after_pims_telegram() -> BrowserTab {
  tab = open_tab("/")
  send(tab, 1, ["Inkle", "Eider", "Gannet"])
  pick(tab, 0)
  sleep_once(tab)
  tab
}

test "a telegram shows the old plans beside the new, and the card that it upsets" {
  tab = after_pims_telegram()
  expect tab.texts(css(".tape")) == ["HAVE SEEN A MOTH STOP IT WENT SOUTH STOP SO MUST I STOP"]
  expect tab.texts(css(".before .changed")) == ["Gannet Tue 2 to Sat 6", "Hush Sun 7 to Tue 9"]
  expect tab.texts(css(".after strong")) == ["Gannet", "Hush", "Lull", "Kettle", "Jetsam"]
  expect tab.texts(css(".affected p span"))
    == ["Card from The Dean · In Inkle", "Not yet set to meet Pim"]
}

test "Redirect clears the card's slip, and brings out the bags at its next port" {
  tab = after_pims_telegram()
  tab.click("Redirect from Inkle")
  expect tab.attribute(card(1), "aria-pressed") == "true" and tab.is_visible("Bags leaving Inkle")
  expect route(tab) == ["Inkle"]
  expect tab.texts(css(".wired"))
    == ["Tue 2: HAVE SEEN A MOTH STOP IT WENT SOUTH STOP SO MUST I STOP"]
}

test "closing a telegram leaves the card on its way" {
  tab = after_pims_telegram()
  tab.press("escape")
  pick(tab, 1)
  expect route(tab) == ["Inkle", "Eider", "Gannet"]
}

test "holding a card from the telegram lets its traveler come to it" {
  tab = open_tab("/")
  sleep_nights(tab, 6)
  send(tab, 4, ["Marram", "Cinder"])
  sleep_once(tab)
  tab.click(css("[data-affected='4'] button", text: "Hold in Marram"))
  expect tab.texts(css(".affected .outlook")) == ["Needs a bag", "Meets Odile in Marram, Tue 9"]
  tab.click("Carry on")
  sleep_once(tab)
  expect tab.is_visible("Delivered in Marram, Tue 9")
}

fn open_blossom() -> BrowserTab {
  tab = open_tab("/")
  go_to_season(tab, "Blossom 1903")
  tab
}

// Odile and Bruno both wire on day 5, which is when her only card so far reaches her.
test "a telegram isn't shown if there's no card left for its sender" {
  tab = open_blossom()
  tab.click("Ask the clerk")
  tab.click("Do that")
  sleep_nights(tab, 3)
  sleep_once(tab)
  expect tab.count(css("dialog .stamped")) == 1
  tab.click("Carry on")
  expect tab.is_visible("from Captain Bruno Salt")
  tab.click("Carry on")
  expect not tab.is_visible("Carry on")
}

// Odile wires on days 5 and 7.
test "the docket has the latest of a traveler's telegrams" {
  tab = open_blossom()
  sleep_nights(tab, 6)
  pick(tab, 0)
  expect tab.texts(css(".wired"))[0].starts_with("Sun 7: ")
}
