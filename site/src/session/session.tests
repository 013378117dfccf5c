import json
import test_tabs { BrowserTab, css, open_tab, wait }
import ../helpers {
  ask_to_start_again, card, go_to_season, open_with_saved, pick, send, sleep_nights, sleep_once,
  start_season_again,
}
import ../progress { Progress, ordinary, rush }
import ../rules/timetable { Bag }
import ../saves { put_save, save_of, saved_progress, saved_text }

with test_tabs

fn date_and_tally(tab: BrowserTab) -> List<Text> { tab.texts(css(".today > *, .score")) }

test "a game carries on after a reload, and in a second tab" {
  tab = open_tab("/")
  other = open_tab("/")
  send(tab, 0, ["Marram", "Amble"])
  sleep_nights(tab, 1)
  tab.reload()
  sleep_nights(tab, 1)
  expected: List<Text> = ["Wednesday 3 Thaw", "1 of 5 delivered · 9 nights left", "★ 3"]
  expect date_and_tally(tab) == expected and date_and_tally(other) == expected
}

test "two tabs that send the same night's mail end one day" {
  (tab, other) = (open_tab("/"), open_tab("/"))
  tab.click("Send the night mail")
  other.click("Send the night mail")
  wait(5s)
  expect tab.is_visible("Tuesday 2 Thaw") and other.is_visible("Tuesday 2 Thaw")
}

test "each season keeps its own game" {
  tab = open_tab("/")
  sleep_nights(tab, 2)
  go_to_season(tab, "Blossom 1903")
  expect date_and_tally(tab) == ["Monday 1 Blossom", "0 of 7 delivered · 14 nights left", "★ 0"]
  tab.click("Seasons")
  expect tab.texts(css(".seasons .ordinary span"))[..3] == ["5 cards, begun", "7 cards", "9 cards"]
  tab.click("Thaw 1903")
  expect tab.is_visible("Wednesday 3 Thaw")
}

test "going back to a finished season finds it as it was left" {
  tab = open_tab("/")
  send(tab, 0, ["Marram", "Amble"])
  sleep_nights(tab, 11)
  tab.click(css("dialog button", text: "On to Blossom"))
  go_to_season(tab, "Thaw 1903")
  expect date_and_tally(tab) == ["Friday 12 Thaw", "1 of 5 delivered · 0 nights left", "★ 3"]
  expect tab.count(css("dialog")) == 0
  tab.click("Open the album")
  expect tab.has_text(css(".verdict"), "★ 3 of 15.")
}

test "changing season in the middle of the night ends no day in either" {
  tab = open_tab("/")
  tab.click("Send the night mail")
  wait(500ms)
  go_to_season(tab, "Blossom 1903")
  wait(3s)
  expect tab.is_visible("Monday 1 Blossom") and tab.count(css(".night")) == 0
  go_to_season(tab, "Thaw 1903")
  expect tab.is_visible("Monday 1 Thaw")
}

test "starting again asks first" {
  tab = open_tab("/")
  sleep_nights(tab, 1)
  ask_to_start_again(tab)
  tab.click("Cancel")
  tab.click("Back to the desk")
  expect tab.is_visible("Tuesday 2 Thaw")
  start_season_again(tab)
  expect tab.is_visible("Monday 1 Thaw") and not tab.is_visible("Back to the desk")
}

test "the question names the season that will be cleared" {
  (number, title) = each((1, "Thaw 1903"), (2, "Blossom 1903"), (8, "Blossom 1904"))
  tab = open_with_saved(save_of(ordinary(number)))
  ask_to_start_again(tab)
  expect tab.is_visible("Start {title} again?")
}

test "a saved move can't put a card in a bag that leaves from another town" {
  bag = Bag { line: :puffin, from: :eider, to: :gannet, leaves: 1, arrives: 2 }
  tab = open_with_saved(save_of(ordinary(1), moves: [:order(0, :book(bag)), :end_day(1)]))
  expect tab.is_visible("Tuesday 2 Thaw")
  expect tab.texts(css(".where")) == ["At the office", "At the office"]
}

test "a saved move can't put a card in a bag that arrives after the season" {
  leaves = each(12, Int.max_value() - 6)
  bag = Bag { line: :night_owl, from: :farthing, to: :brine, leaves, arrives: leaves + 1 }
  tab = open_with_saved(save_of(ordinary(1), moves: [:order(0, :book(bag)), :end_day(1)]))
  expect tab.is_visible("Tuesday 2 Thaw") and tab.is_visible("Bags leaving Farthing")
}

test "the game can be played when nothing can be saved" {
  tab = open_tab("/")
  tab.set_storage_full(true)
  send(tab, 0, ["Marram", "Amble"])
  sleep_nights(tab, 2)
  expect tab.texts(css(".score")) == ["★ 3"]
}

test "moves that couldn't be saved are kept, and are saved once there's room" {
  tab = open_tab("/")
  send(tab, 0, ["Marram"])
  tab.set_storage_full(true)
  send(tab, 0, ["Amble"])
  sleep_nights(tab, 1)
  tab.set_storage_full(false)
  sleep_nights(tab, 1)
  tab.reload()
  expect tab.texts(css(".score")) == ["★ 3"]
}

test "a new season starts with its own first card in hand" {
  tab = open_tab("/")
  pick(tab, 1)
  go_to_season(tab, "Blossom 1903")
  expect tab.attribute(card(0), "aria-pressed") == "true"
}

test "a night that's under way ends no day of a season that another tab has opened" {
  (tab, other) = (open_tab("/"), open_tab("/"))
  tab.click("Send the night mail")
  wait(500ms)
  go_to_season(other, "Blossom 1903")
  wait(3s)
  expect tab.is_visible("Monday 1 Blossom") and other.is_visible("Monday 1 Blossom")
}

test "orders from two tabs both reach their own cards" {
  (tab, other) = (open_tab("/"), open_tab("/"))
  send(tab, 0, ["Marram"])
  send(other, 1, ["Inkle"])
  send(tab, 0, ["Amble"])
  sleep_nights(other, 1)
  expect tab.texts(css(".where")) == ["In Marram", "In Inkle"]
  expect tab.texts(css(".pile .outlook"))[0] == "Meets Odile in Amble, Wed 3"
}

test "starting again clears the season that was asked about, though another tab has moved on" {
  (tab, other) = (open_tab("/"), open_tab("/"))
  go_to_season(tab, "Blossom 1903")
  sleep_nights(tab, 2)
  go_to_season(tab, "Thaw 1903")
  sleep_nights(tab, 1)
  ask_to_start_again(tab)
  go_to_season(other, "Blossom 1903")
  expect tab.is_visible("Start Thaw 1903 again?")
  tab.click("Start again")
  expect other.is_visible("Wednesday 3 Blossom")
  go_to_season(other, "Thaw 1903")
  expect other.is_visible("Monday 1 Thaw")
}

test "a tab that missed a change of season books no card of the new one" {
  tab = open_tab("/")
  put_save(tab, save_of(ordinary(2)), is_heard: false)
  tab.click("Bag to Marram")
  expect tab.is_visible("Monday 1 Blossom") and tab.is_visible("Bags leaving Farthing")
}

test "a tab that catches up with a change of season has the new one's first card in hand" {
  tab = open_tab("/")
  pick(tab, 1)
  put_save(tab, save_of(ordinary(2)), is_heard: false)
  tab.click("Bag to Marram")
  expect tab.is_visible("Monday 1 Blossom") and tab.attribute(card(0), "aria-pressed") == "true"
}

fn in_blossom(take progress: Progress) -> Progress {
  progress.open(ordinary(2))
  progress
}

// Every control that makes a move is on offer here.
fn open_with_slip(browser: Str) -> BrowserTab {
  tab = open_tab("/", browser: browser)
  tab.click("Ask the clerk")
  tab.click("Bag to Inkle")
  tab
}

fn use_control(tab: BrowserTab, control: Str) {
  tab.set_frame_rate(2)
  tab.click(control)
  wait(3s)
}

type Missed = change_of_season | night | order | fresh_start

test "whatever a tab has missed, its move goes to the game that it shows or to none" {
  control = each(
    "Bag to Eider",
    "Hold in Farthing",
    "Undo a bag",
    "Put it off",
    "Do that",
    "Send the night mail",
  )
  missed = each(Missed.all)
  (tab, alone) = (open_with_slip("laptop"), open_with_slip("phone"))
  var newer = saved_progress(tab)
  seen = copy newer.sitting(ordinary(1)).moves
  match missed {
    :change_of_season => newer.open(ordinary(2))
    :night => expect newer.add_moves(ordinary(1), seen, [:end_day(1)])
    :order => expect newer.add_moves(ordinary(1), seen, [:order(0, :take_back)])
    :fresh_start => newer.start_again(ordinary(1))
  }

  put_save(tab, json.encode(newer), is_heard: false)
  use_control(tab, control)
  use_control(alone, control)
  expect saved_progress(tab)
    == if missed == :change_of_season { in_blossom(saved_progress(alone)) } else { newer }
  expect tab.count(css("dialog")) == 0
}

test "a tab that missed a change of season still gets its score when its own season ends" {
  tab = open_tab("/")
  send(tab, 0, ["Marram", "Amble"])
  sleep_nights(tab, 10)
  newer = in_blossom(saved_progress(tab))
  put_save(tab, json.encode(newer), is_heard: false)
  sleep_nights(tab, 1)
  tab.click("Seasons")
  expect tab.texts(css(".seasons .ordinary span"))[..2] == ["★ 3 of 15", "7 cards"]
}

fn is_rush(tab: BrowserTab) -> Bool { tab.texts(css(".masthead .rush")) == ["Rush"] }

test "a rush is played, left and started again, and an old ordinary game stays as it was" {
  tab = open_with_saved(`{"season":1,"sittings":[[1,{"moves":[{"end_day":1}],"best":9}]]}`)
  expect tab.is_visible("Tuesday 2 Thaw") and not is_rush(tab)
  go_to_season(tab, "Thaw 1903 rush")
  expect tab.is_visible("Monday 1 Thaw") and is_rush(tab)
  send(tab, 0, ["Marram", "Amble"])
  sleep_nights(tab, 11)
  expect tab.is_visible("The end of Thaw 1903 rush") and tab.has_text(css(".verdict"), "★ 3 of 15.")
  tab.click(css("dialog button", text: "On to Blossom"))
  tab.reload()
  expect tab.is_visible("Monday 1 Blossom") and is_rush(tab)

  go_to_season(tab, "Thaw 1903 rush")
  ask_to_start_again(tab)
  expect tab.is_visible("Start Thaw 1903 rush again?")
  tab.click("Start again")
  expect tab.is_visible("Monday 1 Thaw") and is_rush(tab)
  tab.click("Seasons")
  expect tab.texts(css(".seasons button > *"))[..4]
    == ["Thaw 1903", "★ 9 of 15", "Thaw 1903 rush", "★ 3 of 15"]
  expect tab.texts(css(".seasons [aria-pressed=true] strong")) == ["Thaw 1903 rush"]
  tab.click("Thaw 1903")
  expect tab.is_visible("Tuesday 2 Thaw") and not is_rush(tab)
}

test "a rush keeps its own unread news, and outlasts a fresh start of the ordinary game" {
  tab = open_with_saved(save_of(rush(1)))
  sleep_once(tab)
  var newer = saved_progress(tab)
  newer.open(ordinary(1))
  put_save(tab, json.encode(newer))
  expect tab.count(css("dialog")) == 0
  sleep_nights(tab, 1)
  start_season_again(tab)
  go_to_season(tab, "Thaw 1903 rush")
  expect tab.is_visible("Tuesday 2 Thaw") and tab.is_visible("from Professor Pim Okoro")
}

test "a tab that missed a change to the season's other game moves in the one that it shows" {
  (shown, missed) = each((ordinary(1), rush(1)), (rush(1), ordinary(1)))
  tab = open_with_saved(save_of(shown))
  put_save(tab, save_of(missed), is_heard: false)
  tab.click("Bag to Marram")
  expect [shown, missed].map(name => saved_progress(tab).sitting(name).moves.size) == [1, 0]
  expect is_rush(tab) == missed.is_rush and tab.is_visible("Bags leaving Farthing")
}

test "the saved text has a rush's moves, its unread news and its count of fresh starts" {
  tab = open_tab("/")
  go_to_season(tab, "Thaw 1903 rush")
  send(tab, 0, ["Inkle"])
  start_season_again(tab)
  send(tab, 0, ["Marram"])
  sleep_once(tab)
  expect tab.is_visible("from Professor Pim Okoro")
  expect saved_text(tab)
    == `{"season":1,"is_rush":true,"sittings":[],"rushes":[[1,{"moves":[{"order":[0,{"book":{"line":"upland","from":"farthing","to":"marram","leaves":1,"arrives":2}}]},{"end_day":1}],"unread":[{"telegram":4}],"restarts":1}]]}`
}
