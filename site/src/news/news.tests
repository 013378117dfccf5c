import json
import test_tabs { BrowserTab, css, open_tab, wait }
import ../helpers {
  card, frozen_copy, go_to_season, open_with_saved, send, sleep_nights, sleep_once,
  start_season_again,
}
import ../progress { ordinary }
import ../saves { put_save, save_of, saved_progress, share_save }

with test_tabs

const pims_telegram = "from Professor Pim Okoro"
const wrens_telegram = "from Miss Wren Takeda"
const brunos_delivery = "Delivered in Amble, Sun 7"
const thaws_album = "The end of Thaw 1903"

// The heading of the piece that's up, or "" if there's none.
fn news(tab: BrowserTab) -> Text {
  tab.texts(css("dialog[aria-label=News] :is(h2, .telegram header p)")).join(" and ")
}

fn news_after_reload(tab: BrowserTab) -> Text {
  tab.reload()
  news(tab)
}

fn on_tuesday() -> BrowserTab {
  tab = open_tab("/")
  send(tab, 1, ["Inkle", "Eider", "Gannet"])
  sleep_once(tab)
  tab
}

// Bruno's card has been delivered, and Wren's telegram is next.
fn on_sunday() -> BrowserTab {
  tab = open_tab("/")
  sleep_nights(tab, 2)
  send(tab, 2, ["Marram", "Amble"])
  sleep_nights(tab, 3)
  sleep_once(tab)
  tab
}

fn at_the_album() -> BrowserTab {
  tab = open_tab("/")
  send(tab, 0, ["Marram", "Amble"])
  sleep_nights(tab, 11)
  tab
}

test "a telegram outlasts a reload and a hold, until its card is redirected" {
  tab = on_tuesday()
  expect news_after_reload(tab) == pims_telegram
  expect tab.texts(css(".affected p span"))
    == ["Card from The Dean · In Inkle", "Not yet set to meet Pim"]
  hold = css("dialog button", text: "Hold in Inkle")
  tab.click(hold)
  expect news_after_reload(tab) == pims_telegram and tab.is_disabled(hold)
  tab.click("Redirect from Inkle")
  expect news_after_reload(tab) == "" and tab.is_visible("Tuesday 2 Thaw")
}

test "each piece outlasts a reload until it's closed, but a card that's opened by hand doesn't" {
  tab = on_sunday()
  expect news(tab) == brunos_delivery and news_after_reload(tab) == brunos_delivery
  tab.click("Carry on")
  expect news_after_reload(tab) == wrens_telegram
  tab.press("escape")
  expect news_after_reload(tab) == "" and tab.texts(css(".score")) == ["★ 2"]
  tab.click(css(".keepsakes button"))
  expect news(tab) == brunos_delivery and news_after_reload(tab) == ""
}

test "the album outlasts a reload, and a season that's started again brings its own news" {
  tab = at_the_album()
  expect news(tab) == thaws_album and news_after_reload(tab) == thaws_album
  expect tab.has_text(css(".verdict"), "★ 3 of 15.")
  tab.click("Back to the desk")
  expect news_after_reload(tab) == ""
  start_season_again(tab)
  sleep_once(tab)
  expect news(tab) == pims_telegram and news_after_reload(tab) == pims_telegram
}

test "a game that was saved before its news was has read all of it so far" {
  tab = open_with_saved(`{"season":1,"sittings":[[1,{"moves":[{"end_day":1}],"best":9}]]}`)
  expect tab.is_visible("Tuesday 2 Thaw") and news(tab) == ""
  tab.click("Seasons")
  expect tab.texts(css(".seasons .ordinary span"))[0] == "★ 9 of 15"
  tab.click("Back to the desk")
  for _ in 0..5 { sleep_once(tab) }

  expect news_after_reload(tab) == wrens_telegram and tab.is_visible("Sunday 7 Thaw")
}

test "two tabs show the same piece, and closing it in one closes it in the other" {
  tab = on_sunday()
  other = open_tab("/")
  expect news(other) == brunos_delivery
  tab.click("Carry on")
  expect news(tab) == wrens_telegram and news(other) == wrens_telegram
}

test "a move in one tab closes no news in another" {
  tab = on_tuesday()
  other = open_tab("/")
  hold = css("dialog button", text: "Hold in Inkle")
  other.click(hold)
  expect news(tab) == pims_telegram and tab.is_disabled(hold)
}

test "a card that's opened by hand stays up through another tab's moves, until its game is left" {
  is_started_again = each(false, true)
  (tab, other) = (open_tab("/"), open_tab("/"))
  send(tab, 0, ["Marram", "Amble"])
  sleep_nights(tab, 5)
  tab.click(css(".keepsakes button"))
  sleep_once(other)
  expect news(tab) == "Delivered in Amble, Wed 3" and news(other) == wrens_telegram
  tab.click("Carry on")
  expect news(tab) == wrens_telegram and news(other) == wrens_telegram
  tab.click("Carry on")

  tab.click(css(".keepsakes button"))
  if is_started_again { start_season_again(other) } else { go_to_season(other, "Blossom 1903") }
  expect tab.count(css("dialog")) == 0
}

test "reading the news in one tab leaves the card in hand in another" {
  tab = on_tuesday()
  other = open_tab("/")
  tab.click(css("dialog button", text: "Hold in Inkle"))
  other.click("Carry on")
  expect news(tab) == "" and tab.attribute(card(1), "aria-pressed") == "true"
}

test "a tab that missed the closing of a piece doesn't close the next one unseen" {
  tab = on_sunday()
  frozen = frozen_copy(tab)
  tab.click("Carry on")
  share_save(tab, frozen)
  expect news(frozen) == brunos_delivery
  frozen.click("Carry on")
  share_save(frozen, tab)
  expect news(frozen) == wrens_telegram
  expect news_after_reload(frozen) == wrens_telegram and news_after_reload(tab) == wrens_telegram
}

fn close_by(tab: BrowserTab, way: Str) {
  if way == "escape" { tab.press(way) } else { tab.click(css("dialog button", text: way)) }
}

// It has the same moves and the same news as `on_tuesday`.
fn replay_to_tuesday(tab: BrowserTab) {
  start_season_again(tab)
  send(tab, 1, ["Inkle", "Eider", "Gannet"])
  sleep_once(tab)
}

// The dialog covers the list of seasons, so this is done as by a tab that hasn't heard the news.
fn change_to_blossom(tab: BrowserTab) {
  var newer = saved_progress(tab)
  newer.open(ordinary(2))
  put_save(tab, json.encode(newer))
  expect tab.is_visible("Monday 1 Blossom") and news(tab) == ""
}

type Missed = order | later_news | fresh_start | change_of_season

test "whatever a tab has missed, it marks only the piece that it shows, in the game that it shows" {
  set_time_limit(120s)
  (way, missed) = (each("Carry on", "Redirect from Inkle", "escape"), each(Missed.all))
  tab = on_tuesday()
  frozen = frozen_copy(tab)
  if missed is :later_news | :fresh_start { tab.click("Carry on") }
  match missed {
    :order => tab.click(css("dialog button", text: "Hold in Inkle"))
    :later_news => for _ in 0..5 { sleep_once(tab) }
    :fresh_start => replay_to_tuesday(tab)
    :change_of_season => change_to_blossom(tab)
  }

  share_save(tab, frozen)
  expect news(frozen) == pims_telegram
  close_by(frozen, way)
  if missed == :change_of_season { go_to_season(frozen, "Thaw 1903") }
  expected = match missed {
    :later_news => wrens_telegram
    :fresh_start => pims_telegram
    :order | :change_of_season => ""
  }

  expect news(frozen) == expected and news_after_reload(frozen) == expected
}

// The frozen tab has read Tuesday's news, but only in the game before.
test "news that's still unread when a day ends comes before the next day's" {
  tab = on_tuesday()
  tab.click("Carry on")
  frozen = frozen_copy(tab)
  replay_to_tuesday(tab)
  share_save(tab, frozen)
  sleep_once(frozen)
  expect frozen.is_visible("Wednesday 3 Thaw") and news(frozen) == pims_telegram
}

test "starting again forgets unread news too" {
  tab = open_tab("/")
  frozen = frozen_copy(tab)
  sleep_once(tab)
  share_save(tab, frozen)
  start_season_again(frozen)
  expect news_after_reload(frozen) == "" and frozen.is_visible("Monday 1 Thaw")
}

test "each way of closing the album reads it, but closing a card from it doesn't" {
  set_time_limit(120s)
  way = each("Back to the desk", "On to Blossom", "escape")
  tab = at_the_album()
  tab.click(css(".album button"))
  expect news(tab) == "Delivered in Amble, Wed 3"
  tab.click("Carry on")
  expect news_after_reload(tab) == thaws_album
  close_by(tab, way)
  go_to_season(tab, "Thaw 1903")
  expect news_after_reload(tab) == ""
  tab.click("Open the album")
  expect news(tab) == thaws_album and news_after_reload(tab) == ""
}

test "a click outside a piece reads it" {
  tab = on_tuesday()
  dialog_box = tab.bounding_box(css("dialog"))
  tab.point_at(css("dialog"), 1.0 - dialog_box.x, 1.0)
  tab.pointer_down()
  tab.pointer_up()
  expect news(tab) == "" and news_after_reload(tab) == ""
}

test "a double click on a season doesn't close the news that it brings up" {
  tab = on_tuesday()
  change_to_blossom(tab)
  tab.click("Seasons")
  tab.double_click("Thaw 1903")
  wait(1s)
  expect news(tab) == pims_telegram and tab.is_focused("Carry on")
}

test "saved news about a card or a telegram that the office doesn't have shows nothing" {
  piece = each(News.delivery(0), News.delivery(-1), News.telegram(4), News.telegram(-1))
  tab = open_with_saved(save_of(ordinary(1), unread: [piece]))
  expect tab.texts(css("dialog")) == ["Carry on"]
  tab.click("Carry on")
  expect tab.count(css("dialog")) == 0
}
