import test_tabs { BrowserTab, css, open_blank_tab, open_tab }
import ../helpers { go_to_season, send, sleep_nights, sleep_once }

with test_tabs

const pims_telegram = "from Professor Pim Okoro"
const wrens_telegram = "from Miss Wren Takeda"
const brunos_delivery = "Delivered in Amble, Sun 7"
const thaws_album = "The end of Thaw 1903"

// The heading of the piece that's up, or "" if there's none.
fn news(tab: BrowserTab) -> Text {
  tab.texts(css("dialog[aria-label=News] :is(h2, .telegram header p)")).join(" and ")
}

fn news_after_reload(tab: BrowserTab) -> Text {
  tab.reload()
  news(tab)
}

fn on_tuesday() -> BrowserTab {
  tab = open_tab("/")
  send(tab, 1, ["Inkle", "Eider", "Gannet"])
  sleep_once(tab)
  tab
}

// Bruno's card has been delivered, and Wren's telegram is next.
fn on_sunday() -> BrowserTab {
  tab = open_tab("/")
  sleep_nights(tab, 2)
  send(tab, 2, ["Marram", "Amble"])
  sleep_nights(tab, 3)
  sleep_once(tab)
  tab
}

fn at_the_album() -> BrowserTab {
  tab = open_tab("/")
  send(tab, 0, ["Marram", "Amble"])
  sleep_nights(tab, 11)
  tab
}

test "a telegram outlasts a reload and a hold, until its card is redirected" {
  tab = on_tuesday()
  expect news_after_reload(tab) == pims_telegram
  expect tab.texts(css(".affected p span"))
    == ["Card from The Dean · In Inkle", "Not yet set to meet Pim"]
  hold = css("dialog button", text: "Hold in Inkle")
  tab.click(hold)
  expect news_after_reload(tab) == pims_telegram and tab.is_disabled(hold)
  tab.click("Redirect from Inkle")
  expect news_after_reload(tab) == "" and tab.is_visible("Tuesday 2 Thaw")
}

test "each piece outlasts a reload until it's closed, but a card that's opened by hand doesn't" {
  tab = on_sunday()
  expect news(tab) == brunos_delivery and news_after_reload(tab) == brunos_delivery
  tab.click("Carry on")
  expect news_after_reload(tab) == wrens_telegram
  tab.press("escape")
  expect news_after_reload(tab) == "" and tab.texts(css(".score")) == ["★ 2"]
  tab.click(css(".keepsakes button"))
  expect news(tab) == brunos_delivery and news_after_reload(tab) == ""
}

test "the album outlasts a reload, and a season that's started again brings its own news" {
  tab = at_the_album()
  expect news(tab) == thaws_album and news_after_reload(tab) == thaws_album
  expect tab.has_text(css(".verdict"), "★ 3 of 15.")
  tab.click("Back to the desk")
  expect news_after_reload(tab) == ""
  go_to_season(tab, "Start this season again")
  tab.click("Start again")
  sleep_once(tab)
  expect news(tab) == pims_telegram and news_after_reload(tab) == pims_telegram
}

test "a game that was saved before its news was has read all of it so far" {
  tab = open_blank_tab()
  saved = `{"season":1,"sittings":[[1,{"moves":[{"end_day":1}],"best":9}]]}`
  tab.store(:local, "please-forward", saved)
  tab.visit("/")
  expect tab.is_visible("Tuesday 2 Thaw") and news(tab) == ""
  tab.click("Seasons")
  expect tab.texts(css(".seasons span"))[0] == "★ 9 of 15"
  tab.click("Back to the desk")
  for _ in 0..5 { sleep_once(tab) }

  expect news_after_reload(tab) == wrens_telegram and tab.is_visible("Sunday 7 Thaw")
}

test "two tabs show the same piece, and closing it in one closes it in the other" {
  tab = on_sunday()
  other = open_tab("/")
  expect news(other) == brunos_delivery
  tab.click("Carry on")
  expect news(tab) == wrens_telegram and news(other) == wrens_telegram
}

test "a move in one tab closes no news in another" {
  tab = on_tuesday()
  other = open_tab("/")
  hold = css("dialog button", text: "Hold in Inkle")
  other.click(hold)
  expect news(tab) == pims_telegram and tab.is_disabled(hold)
}
