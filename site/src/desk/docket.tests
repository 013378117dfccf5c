import test_tabs { BrowserTab, css, open_tab }
import ../helpers { go_to_season, lane, open_on_laptop, pick, route, send, sleep_nights }

with test_tabs

test "the diary sets the traveler's plans beside the card's, and marks where they meet" {
  tab = open_tab("/")
  expect lane(tab, "traveler")
    == ["Brine (Mon 1)", "Amble (Tue 2 to Thu 4)", "Cinder (Fri 5 to Tue 9)", "no word yet"]
  expect lane(tab, "mail") == ["Farthing (Mon 1 to Fri 12)"]
  expect tab.count(css(".day.meeting")) == 0

  send(tab, 0, ["Dimity", "Cinder"])
  expect lane(tab, "mail")
    == ["Farthing (Mon 1 to Tue 2)", "Dimity (Wed 3 to Thu 4)", "Cinder (Fri 5 to Fri 12)"]
  expect tab.texts(css(".day.meeting")) == ["Fri 5"]
  expect tab.texts(css(".day:has(.due) span")) == ["Thu 4", "due"]
  expect tab.texts(css(".docket .outlook")) == ["Meets Odile late in Cinder, Fri 5"]
}

test "a stay is drawn against its own days" {
  tab = open_tab("/")
  sleep_nights(tab, 1)
  pick(tab, 0)
  bar = tab.bounding_box(css(".traveler .bar", text: "Cinder (Fri 5 to Tue 9)"))
  covered = tab.bounding_boxes(css(".day")).map(day => day.overlaps(bar))
  expect covered == [false, false, false, true, true, true, true, true, false, false, false]
}

// The dates of the rows that each of these is drawn against.
fn rows_beside(tab: BrowserTab, selector: Str) -> List<Text> {
  dates = tab.texts(css(".day span:first-child"))
  rows = tab.bounding_boxes(css(".day"))
  var found = List<Text>()
  for box in tab.bounding_boxes(css(selector)) {
    beside = List.filled_by(rows.size, i => i).filter(i => rows[i].overlaps(box))
    found.push(beside.map(i => copy dates[i]).join(", "))
  }

  found
}

test "days at sea, and those with no word yet, are drawn against their own days" {
  tab = open_tab("/")
  send(tab, 0, ["Brine", "Eider"])
  expect rows_beside(tab, ".mail .at-sea") == ["Wed 3"]
  expect rows_beside(tab, ".untold") == ["Wed 10, Thu 11, Fri 12"]
  sleep_nights(tab, 2)
  pick(tab, 2)
  expect rows_beside(tab, ".traveler .at-sea") == ["Wed 3"]
}

fn days_in_sight(tab: BrowserTab) -> Int {
  diary = tab.bounding_box(css(".diary"))
  tab.bounding_boxes(css(".day")).count(day => day.y + day.height <= diary.y + diary.height + 0.5)
}

test "a laptop shows every day of the longest diary, with or without the clerk's advice" {
  tab = open_on_laptop()
  go_to_season(tab, "Gale 1903")
  for number in 0..3 {
    pick(tab, number)
    expect days_in_sight(tab) == 18
    tab.click("Ask the clerk")
    tab.press_in("Do that", "enter")
    expect days_in_sight(tab) == 18
  }
}

test "a laptop shows Put it off below the longest diary, without scrolling" {
  tab = open_on_laptop()
  go_to_season(tab, each("Gale 1903", "Gale 1903 rush"))
  for control in ["Ask the clerk", "Do that", "Put it off"] {
    (button, diary) = (tab.bounding_box("Put it off"), tab.bounding_box(css(".diary")))
    expect diary.y >= 0.0 and diary.y + diary.height <= button.y
    expect button.y + button.height <= 768.0
    tab.press_in(control, "enter")
    expect days_in_sight(tab) == 18
  }
}

test "a hint is shown as a hint, and a route to either of its towns only may meet" {
  tab = open_tab("/")
  sleep_nights(tab, 2)
  send(tab, 2, ["Marram", "Cinder"])
  expect tab.texts(css(".bar.hint")) == ["by a volcano (Fri 5 to Sat 6)"]
  expect tab.texts(css(".docket .outlook")) == ["May meet Bruno in Cinder, Fri 5"]
  sleep_nights(tab, 1)
  pick(tab, 2)
  expect tab.texts(css(".docket header p")) == ["retired, he insists"]
}

test "while a traveler is only hinted at, the docket says where they last were" {
  tab = open_tab("/")
  sleep_nights(tab, 4)
  pick(tab, 2)
  expect tab.texts(css(".docket header p")) == ["retired, he insists, last in Dimity"]
}

test "bags can be undone one at a time, but not once they've left" {
  tab = open_tab("/")
  send(tab, 1, ["Inkle", "Eider", "Gannet"])
  sleep_nights(tab, 1)
  pick(tab, 1)
  tab.click("Undo a bag")
  expect lane(tab, "mail") == ["Inkle (Tue 2)", "Eider (Wed 3 to Fri 12)"]
  tab.click("Undo a bag")
  expect lane(tab, "mail") == ["Inkle (Tue 2 to Fri 12)"]
  expect tab.is_disabled("Undo a bag") and tab.is_disabled("Hold in Inkle")
}

test "a double click on Undo a bag takes off two bags" {
  tab = open_on_laptop()
  send(tab, 0, ["Marram", "Amble", "Cinder"])
  tab.double_click("Undo a bag")
  expect route(tab) == ["Farthing", "Marram"]
}

test "a card at sea is held at its next port, and can be redirected from there" {
  tab = open_tab("/")
  send(tab, 1, ["Brine", "Eider", "Gannet", "Hush"])
  sleep_nights(tab, 2)
  pick(tab, 1)
  tab.click("Hold in Eider")
  expect lane(tab, "mail") == ["Eider (Thu 4 to Fri 12)"]
  expect tab.count(css(".mail .at-sea")) == 1
  tab.click("Bag to Inkle")
  expect lane(tab, "mail") == ["Eider (Thu 4 to Sat 6)", "Inkle (Sun 7 to Fri 12)"]
}
