import test_tabs { BrowserTab, css, open_tab }
import ./helpers { open_with_saved }

with test_tabs

const some_lost = "Some of your save couldn't be read. The rest was kept."
const all_lost = "Your save couldn't be read."

fn notices(tab: BrowserTab) -> List<Text> {
  tab.texts(css(".toast")).map(text => text.replace("×", "").trim())
}

// Ordinary Thaw is on Wednesday. In its rush, Odile's card was booked before Monday night.
fn two_games(line: Str, arrives: Int) -> Text {
  `{"season":1,"is_rush":true,"sittings":[[1,{"moves":[{"end_day":1},{"end_day":2}],"best":9}]],`
    + `"rushes":[[1,{"moves":[{"order":[0,{"book":{"line":`
    + "\"{line}\",\"from\":\"farthing\",\"to\":\"marram\",\"leaves\":1,\"arrives\":{arrives}"
    + `}}]},{"end_day":1}]}]]}`
}

test "a bag that isn't in the timetable is passed over with a notice, and the rest is kept" {
  tab = open_with_saved(each(two_games("upland", 3), two_games("uplnd", 2)))
  expect tab.is_visible("Tuesday 2 Thaw") and tab.is_visible("Rush")
  expect tab.texts(css(".where"))[0] == "At the office" and notices(tab) == [some_lost]
  tab.click("Bag to Brine")
  tab.reload()
  expect notices(tab) == [] and tab.is_visible("Tuesday 2 Thaw")
  expect tab.texts(css(".pile .outlook"))[0] != "Needs a bag"
  tab.click("Seasons")
  expect tab.texts(css(".seasons .ordinary span"))[0] == "★ 9 of 15"
  tab.click("Thaw 1903")
  expect tab.is_visible("Wednesday 3 Thaw")
}

test "a sound save, or none, gets no notice" {
  tab = open_with_saved(two_games("upland", 2))
  expect tab.is_visible("Tuesday 2 Thaw") and tab.is_visible("Rush")
  expect tab.texts(css(".where"))[0] == "In Marram" and notices(tab) == []
  expect notices(open_tab("/", browser: "new")) == []
}

test "a save that's cut short starts afresh, with a notice that can be dismissed" {
  tab = open_with_saved(two_games("upland", 2)[..100])
  expect tab.is_visible("Monday 1 Thaw") and tab.count(css(".masthead .rush")) == 0
  expect notices(tab) == [all_lost]
  tab.click("Dismiss")
  tab.click("Bag to Brine")
  expect notices(tab) == []
  tab.reload()
  expect notices(tab) == []
}
