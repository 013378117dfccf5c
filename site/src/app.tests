import test_tabs { css, open_tab }

with test_tabs

test "the page fits a phone, a tablet and a laptop" {
  tab = open_tab("/")
  (width, height) = each((360, 740), (820, 1100), (1280, 680))
  tab.resize(width, height)
  expect not tab.overflows_horizontally(css("html"))
  expect not tab.overflows_horizontally(css(".docket"))
  expect not tab.bounding_box(css(".map")).overlaps(tab.bounding_box("Bag to Brine"))
}

test "clicking about at random breaks nothing" {
  set_time_limit(120s)
  tab = open_tab("/")
  tab.set_reduced_motion(true)
  tab.run_random_steps(60)
}
