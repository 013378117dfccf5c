import test_tabs { BrowserTab, css, open_tab }
import ../helpers {
  go_to_season, open_on_laptop, open_with_saved, send, sleep_nights, take_all_advice,
}

with test_tabs

test rank {
  24  => "Licker of Stamps"
  25  => "Junior Sorter"
  54  => "Junior Sorter"
  55  => "Senior Sorter"
  79  => "Senior Sorter"
  80  => "Inspector of Mails"
  99  => "Inspector of Mails"
  100 => "Postmaster General"
}

fn play_thaw_perfectly(tab: BrowserTab) {
  send(tab, 0, ["Marram", "Amble"])
  send(tab, 1, ["Inkle"])
  sleep_nights(tab, 1)
  send(tab, 1, ["Jetsam", "Kettle", "Lull"])
  sleep_nights(tab, 1)
  send(tab, 2, ["Marram", "Cinder"])
  sleep_nights(tab, 1)
  send(tab, 3, ["Inkle", "Hush"])
  sleep_nights(tab, 3)
  send(tab, 3, ["Gannet", "Eider"])
  send(tab, 4, ["Marram"])
  sleep_nights(tab, 3)
}

test "a perfect season ends with its last delivery, and leads on to the next" {
  tab = open_tab("/")
  play_thaw_perfectly(tab)
  expect tab.texts(css(".verdict")) == ["★ 15 of 15. You are appointed Postmaster General."]
  expect tab.count(css(".album li")) == 5 and tab.count(css(".lost")) == 0
  tab.click(css("dialog button", text: "On to Blossom"))
  expect tab.is_visible("Monday 1 Blossom")
  tab.click("Seasons")
  expect tab.texts(css(".seasons .ordinary span"))[0] == "★ 15 of 15"
}

test "cards that are left when time runs out are dead letters" {
  tab = open_tab("/")
  send(tab, 0, ["Marram", "Cinder"])
  send(tab, 1, ["Inkle"])
  sleep_nights(tab, 11)
  expect tab.texts(css(".verdict")) == ["★ 2 of 15. You are appointed Licker of Stamps."]
  expect tab.texts(css(".album .stars")) == ["★★☆"]
  expect tab.texts(css(".lost")) == [
    "To the Dead Letter Office: Pim's card in Inkle, Bruno's card in Farthing, Wren's card in Farthing, Odile's card in Farthing.",
  ]

  // A card opens from the album, and closing it goes back there.
  tab.click(css(".album button"))
  expect tab.is_visible("Delivered in Cinder, Fri 5")
  tab.click("Carry on")
  tab.click("Back to the desk")
  expect tab.is_disabled("Send the night mail") and tab.count(css(".sack")) == 0
  tab.reload()
  tab.click("Open the album")
  expect tab.is_visible("The end of Thaw 1903")
}

test "taking the clerk's advice each day delivers every card of a made-up season" {
  set_time_limit(120s)
  tab = open_tab("/")
  go_to_season(tab, "Blossom 1903")
  while not tab.is_visible("The end of Blossom 1903") {
    take_all_advice(tab, 7)
    sleep_nights(tab, 1)
  }

  expect tab.count(css(".album li")) == 7
}

test "a double click on the desk goes on by one season, though the next is finished too" {
  set_time_limit(120s)
  tab = open_on_laptop()
  for (title, nights) in [("Thaw 1903", 11), ("Blossom 1903", 14)] {
    go_to_season(tab, title)
    sleep_nights(tab, nights)
    tab.click("Back to the desk")
  }

  go_to_season(tab, "Thaw 1903")
  pressed = tab.bounding_box("On to Blossom")
  tab.double_click("On to Blossom")
  expect tab.is_visible("Monday 15 Blossom")
  expect tab.texts(css(".docket button")) == ["Open the album", "On to Haze"]
  expect tab.bounding_box("On to Haze").overlaps(pressed)
}

test "the last season has no other to go on to" {
  set_time_limit(120s)
  tab = open_with_saved(`{"season":9999}`)
  sleep_nights(tab, 17)
  expect tab.texts(css("dialog h2, .verdict"))
    == ["The end of Haze 3569", "★ 0 of 36. You are appointed Licker of Stamps."]
  expect tab.texts(css("dialog button")) == ["Back to the desk"]
  tab.click("Back to the desk")
  expect tab.texts(css(".docket button")) == ["Open the album"]
}
