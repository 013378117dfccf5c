import test_tabs { css, open_tab }

with test_tabs

test "the timetable lists both directions of each line that serves a town" {
  tab = open_tab("/")
  tab.click("Timetable")
  tab.type("Find a town", "Lull")
  test_tabs.wait(1s)
  expect tab.texts(css("tbody td")).chunks(5).map(row => row.join(", ")) == [
    "Hush, Lull, ship, Mon Wed Fri Sun, 1",
    "Kettle, Lull, train, Tue Thu Sat Sun, 1",
    "Lull, Kettle, train, Mon Wed Fri, 1",
    "Lull, Hush, ship, Tue Thu Sat, 1",
  ]
}

test "the timetable says which crossings take two nights, and which trains run every day" {
  tab = open_tab("/")
  tab.click("Timetable")
  tab.type("Find a town", "Eider")
  test_tabs.wait(1s)
  rows = tab.texts(css("tbody td")).chunks(5).map(row => row.join(", "))
  expect rows.filter(row => row.starts_with("Eider")) == [
    "Eider, Gannet, train, Every day, 1",
    "Eider, Brine, ship, Mon Thu Sat, 2",
    "Eider, Inkle, ship, Mon Wed Sat, 1",
  ]
}

test "the instructions open and close" {
  tab = open_tab("/")
  tab.click("How to play")
  expect tab.is_visible("Aim ahead.") and tab.has_text(css("dl"), "a bag holds only two cards")
  expect tab.is_visible("Put it off.")
  tab.press("escape")
  expect not tab.is_visible("Aim ahead.")
}

test "the instructions open at their top, though they're longer than a phone" {
  tab = open_tab("/")
  tab.resize(360, 740)
  tab.click("How to play")
  expect tab.bounding_box(css("dialog h2")).y >= 0.0
}
