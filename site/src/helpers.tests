// Steps that the page tests share. Those that make or read a save are in saves.tests.
import test_tabs { BrowserTab, css, open_blank_tab, open_tab, wait }
import ./saves { put_save, saved_text }

pub fn open_with_saved(
  text: Str?,
  browser: Str = "tab",
  is_motion_reduced: Bool = false,
) -> BrowserTab {
  tab = open_blank_tab(browser: browser)
  if is_motion_reduced { tab.set_reduced_motion(true) }
  put_save(tab, text)
  tab.visit("/")
  tab
}

pub fn open_on_touch_screen(width: Int, height: Int, saved: Str? = none) -> BrowserTab {
  tab = open_blank_tab()
  tab.add_touch_screen()
  tab.resize(width, height)
  put_save(tab, saved)
  tab.visit("/")
  tab
}

pub fn open_on_laptop() -> BrowserTab {
  tab = open_tab("/")
  tab.resize(1366, 768)
  tab
}

pub fn card(number: Int) -> Text { css("[data-card='{number}']") }

// This uses the keyboard, since a pointer on a card needs the slower, real browser.
pub fn pick(tab: BrowserTab, number: Int) { tab.press_in(card(number), "enter") }

pub fn send(tab: BrowserTab, number: Int, towns: [Str]) {
  pick(tab, number)
  for town in towns { tab.click("Bag to {town}") }
}

// Does as the clerk says for each open card, in a season that has this many.
pub fn take_all_advice(tab: BrowserTab, card_count: Int) {
  for number in 0..card_count {
    if tab.count(card(number)) == 0 { continue }
    pick(tab, number)
    if tab.is_visible("Ask the clerk") { tab.press_in("Ask the clerk", "enter") }
    if tab.is_visible("Do that") and tab.is_enabled("Do that") { tab.press_in("Do that", "enter") }
  }
}

// Ends the day, and leaves the morning's news open.
pub fn sleep_once(tab: BrowserTab) {
  tab.set_frame_rate(2)
  tab.click("Send the night mail")
  wait(3s)
}

pub fn sleep_nights(tab: BrowserTab, nights: Int) {
  for _ in 0..nights {
    sleep_once(tab)
    while tab.is_visible("Carry on") { tab.click("Carry on") }
  }
}

pub fn go_to_season(tab: BrowserTab, title: Str) {
  tab.click("Seasons")
  tab.click(title)
}

// Leaves the question unanswered.
pub fn ask_to_start_again(tab: BrowserTab) {
  tab.click("Seasons")
  tab.click("Start this season again")
}

pub fn start_season_again(tab: BrowserTab) {
  ask_to_start_again(tab)
  tab.click("Start again")
}

// The towns that the diary has the card in hand going by, from today on.
pub fn route(tab: BrowserTab) -> List<Text> { tab.texts(css(".mail .bar span:first-child")) }

// The stays in the diary's "traveler" or "mail" lane, with their dates.
pub fn lane(tab: BrowserTab, name: Str) -> List<Text> { tab.texts(css(".lane.{name} p")) }

// The letters of a round postmark are drawn one by one.
pub fn inked(tab: BrowserTab, part: Str) -> List<Text> {
  tab.texts(css("dialog .postmark .{part}")).map(text => text.replace(" ", ""))
}

// When the bag that the rack shows for this town leaves.
pub fn leaves(tab: BrowserTab, town: Str) -> Text {
  tab.texts(css("[data-bag={town}] .tag span"))[0].replace("leaves ", "")
}

// What the bag that the rack shows for this town says of its room, and of whose cards it has.
pub fn room(tab: BrowserTab, town: Str) -> Text {
  tab.texts(css("[data-bag={town}] :is(.room, .holders)")).join(": ")
}

// On Wednesday, Odile's and Bruno's cards are in tonight's bag to Inkle, and Pim's is in hand.
pub fn crowd_the_inkle_bag(tab: BrowserTab, title: Str = "Thaw 1903 rush") {
  go_to_season(tab, title)
  sleep_nights(tab, 2)
  send(tab, 0, ["Inkle", "Jetsam"])
  send(tab, 2, ["Inkle"])
  pick(tab, 1)
}

// A tab that shows what `tab` shows now, and hears nothing more from it.
pub fn frozen_copy(tab: BrowserTab) -> BrowserTab {
  open_with_saved(saved_text(tab), browser: "frozen")
}
