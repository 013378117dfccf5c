import json
import test_tabs { BrowserTab, css, open_tab }
import ./helpers { lane, open_with_saved, pick, sleep_nights, sleep_once }
import ./progress { Progress, ordinary, rush }
import ./salvage { is_sound, read_save }
import ./saves { nights_until, put_save, save_of, saved_text }

const some_lost = "Some of your save couldn't be read."
const all_lost = "Your save couldn't be read."

fn notices(tab: BrowserTab) -> List<Text> {
  tab.texts(css(".toast")).map(text => text.replace("×", "").trim())
}

// Ordinary Thaw is on Wednesday. In its rush, Odile's card was booked before Monday night.
const two_games =
  `{"season":1,"is_rush":true,"sittings":[[1,{"moves":[{"end_day":1},{"end_day":2}],"best":9}]],`
    + `"rushes":[[1,{"moves":[{"order":[0,{"book":`
    + `{"line":"upland","from":"farthing","to":"marram","leaves":1,"arrives":2}`
    + `}]},{"end_day":1}]}]]}`

const with_wrong_day = two_games.replace(`"arrives":2`, `"arrives":3`)

test "a bag that isn't in the timetable is passed over with a notice, and the rest is kept"
    with test_tabs {
  tab = open_with_saved(each(with_wrong_day, two_games.replace("upland", "uplnd")))
  expect tab.is_visible("Tuesday 2 Thaw") and tab.is_visible("Rush")
  expect tab.texts(css(".where"))[0] == "At the office" and notices(tab) == [some_lost]
  tab.click("Bag to Brine")
  tab.reload()
  expect notices(tab) == [] and tab.is_visible("Tuesday 2 Thaw")
  expect tab.texts(css(".pile .outlook"))[0] != "Needs a bag"
  tab.click("Seasons")
  expect tab.texts(css(".seasons .ordinary span"))[0] == "★ 9 of 15"
  tab.click("Thaw 1903")
  expect tab.is_visible("Wednesday 3 Thaw")
}

test "a night that can't be read takes its game back a day, with the bookings that still apply"
    with test_tabs {
  tab = open_with_saved(
    `{"sittings":[[1,{"moves":[{"end_day":1},{"end_dy":2},{"order":[0,{"book":{"line":"upland","from":"farthing","to":"marram","leaves":3,"arrives":4}}]},{"order":[2,"ask_clerk"]},{"end_day":3}],"best":9}]]}`
  )
  expect tab.is_visible("Tuesday 2 Thaw") and notices(tab) == [some_lost]
  pick(tab, 0)
  expect lane(tab, "mail") == ["Farthing (Tue 2 to Wed 3)", "Marram (Thu 4 to Fri 12)"]
  sleep_nights(tab, 1)
  expect tab.is_visible("Wednesday 3 Thaw")
  pick(tab, 2)
  expect tab.texts(css(".docket h3"))[0] == "Captain Bruno Salt" and tab.is_enabled("Ask the clerk")
}

// README.md gives this among the limits of a damaged save.
test "an unread album comes up early if one of its game's nights can't be read" with test_tabs {
  finished = save_of(ordinary(1), moves: nights_until(12), unread: [:album])
  tab = open_with_saved(finished.replace(`{"end_day":2}`, `{"end_dy":2}`))
  expect tab.texts(css(".today strong")) == ["Tuesday 2 Thaw"]
  expect tab.texts(css("dialog h2")) == ["The end of Thaw 1903"]
}

test "a sound save, or none, gets no notice" with test_tabs {
  tab = open_with_saved(two_games)
  expect tab.is_visible("Tuesday 2 Thaw") and tab.is_visible("Rush")
  expect tab.texts(css(".where"))[0] == "In Marram" and notices(tab) == []
  expect notices(open_tab("/", browser: "new")) == []
}

test "a save that's cut short starts afresh, with a notice that can be dismissed" with test_tabs {
  tab = open_with_saved(two_games[..100])
  expect tab.is_visible("Monday 1 Thaw") and tab.count(css(".masthead .rush")) == 0
  expect notices(tab) == [all_lost]
  tab.click("Dismiss")
  tab.click("Bag to Brine")
  expect notices(tab) == []
  tab.reload()
  expect notices(tab) == []
}

test "damaged saved text starts a new game" with test_tabs {
  expect open_with_saved("[oops").is_visible("Monday 1 Thaw")
}

// A move of each kind, which each of these games has: two ordinary ones and a rush.
const sound_moves: List<Text> = [
  `{"order":[0,{"book":{"line":"upland","from":"farthing","to":"marram","leaves":1,"arrives":2}}]}`,
  `{"end_day":1}`,
  `{"take_place":[1,{"line":"penny","from":"farthing","to":"inkle","leaves":3,"arrives":4},0]}`,
  `{"order":[0,"ask_clerk"]}`,
]

// Each game's moves are followed by something different, as they are in one release or another.
fn three_games(games: [List<Text>]) -> Text {
  `{"season":1,"is_rush":true,"sittings":[[1,{"moves":[`
    + games[0].join(",")
    + `],"best":9,"unread":[],"restarts":1}],[2,{"moves":[`
    + games[1].join(",")
    + `]}]],"rushes":[[1,{"moves":[`
    + games[2].join(",")
    + `],"unread":[],"restarts":0}]]}`
}

// The save with something else in place of one move, or with that move left out.
fn save_with(game: Int, place: Int, text: Str?) -> Text {
  var games = List.filled(3, sound_moves)
  if text is some(it) { games[game][place] = it } else { games[game].remove(place) }
  three_games(games)
}

fn saved_after_a_move(tab: BrowserTab) -> Text? {
  tab.click(css(".hook:first-child .sack"))
  saved_text(tab)
}

test "whatever has become of a move, the page goes on as if it had never been made, and says so"
    with test_tabs {
  set_time_limit(120s)
  (game, place) = each((0, 0), (0, 3), (1, 1), (1, 3), (2, 0), (2, 2))
  damaged = each(
    "null",
    `{"fly":[[1],{"moves":[]}]}`,
    `{"end_day":"1"}`,
    sound_moves[0].replace("marram", "amble"),
    sound_moves[place][1..],
    sound_moves[place][..9],
  )
  tab = open_with_saved(save_with(game, place, damaged))
  sound = open_with_saved(save_with(game, place, none), browser: "sound")
  expect notices(tab) == [some_lost] and notices(sound) == []
  expect saved_after_a_move(tab) == saved_after_a_move(sound)
  tab.reload()
  expect notices(tab) == []
}

type Discovery = on_opening | from_another_tab | on_the_next_move

test "wherever a save is damaged, and whenever the page finds out, it says so once" with test_tabs {
  sound = three_games(List.filled(3, sound_moves))
  (damaged, notice) = each(
    (sound.replace("penny", "pony"), some_lost),
    (sound.replace("best", "bets"), some_lost),
    (sound.replace(`"best":9`, `"best":"9"`), all_lost),
    (sound.replace(`"season":1`, `"season":0`), all_lost),
    (sound[..sound.size - 1], all_lost),
    ("", all_lost),
  )
  discovery = each(Discovery.all)
  tab = open_with_saved(if discovery == :on_opening { damaged } else { sound })
  if discovery != :on_opening {
    put_save(tab, damaged, is_heard: discovery == :from_another_tab)
  }

  if discovery != :on_the_next_move { expect notices(tab) == [notice] }
  _ = saved_after_a_move(tab)
  expect notices(tab) == [notice]
}

test "a slip in any one character of a move costs that move and nothing else" {
  (game, place, slip) = (each(0..3), each(0..4), each("", "x", "\"", ",", "[", "]", "\{", "}"))
  move = sound_moves[place]
  expected = json.decode<Progress>(save_with(game, place, none))
  for i in 0..move.size {
    damaged = save_with(game, place, move[..i] + slip + move[i + 1..])
    if move[i..=i] != slip {
      expect not is_sound(damaged) and read_save(damaged) == expected
    }
  }
}

// This fails if a change to the saved layout has left salvage.stet behind.
test "a damaged move is found in what the page saves today, in either kind of game" {
  (name, is_finished) = (each(ordinary(1), rush(1)), each(false, true))
  var progress = Progress()
  expect progress.add_moves(name, [], [:end_day(1)], news: [:album])
  if is_finished { progress.record_stars(name, 9) }
  slip = each("null,", "nul,")
  damaged = json.encode(progress).replace(`{"end_day"`, slip + `{"end_day"`)
  expect not is_sound(damaged) and read_save(damaged) == progress
}

test "a save that's cut short is never taken for a whole one" {
  text = three_games(List.filled(3, sound_moves))
  expect is_sound(text)
  for size in 0..text.size {
    expect not is_sound(text[..size]) and read_save(text[..size]) is none
  }
}

test "damaged moves in several games are all passed over, however the text is spaced" {
  damaged = three_games([["7", sound_moves[1], "[]"], ["null"], [sound_moves[3], `{"end_day":[]}`]])
  expect read_save(each(damaged, json.pretty(damaged), damaged.replace("null", "nul")))
    == json.decode<Progress>(three_games([[sound_moves[1]], [], [sound_moves[3]]]))
}

test "unread news is kept, and it and the notice are each closed alone" with test_tabs {
  played = open_tab("/", browser: "played")
  sleep_once(played)
  text = saved_text(played) else panic("nothing is saved")
  tab = open_with_saved(text.replace(`"moves":[`, `"moves":["lost",`))
  button = each("Carry on", "Dismiss")
  tab.click(button)
  expect tab.is_visible("from Professor Pim Okoro") == (button == "Dismiss")
  expect notices(tab).has(some_lost) == (button == "Carry on")
}

test "the notice is in view and hides no control, on a phone and a laptop" with test_tabs {
  (width, height) = each((360, 640), (740, 360), (1366, 768))
  tab = open_with_saved(with_wrong_day)
  tab.resize(width, height)
  notice = tab.bounding_box(css(".toast"))
  expect notice.x >= 0.0 and notice.x + notice.width <= F64(width)
  expect notice.y >= 0.0 and notice.y + notice.height <= F64(height)
  expect not tab.bounding_boxes(css("button:not(.toast *)")).any(box => box.overlaps(notice))
}
