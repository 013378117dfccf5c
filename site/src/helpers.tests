// Steps that the page tests share.
import test_tabs { BrowserTab, css, wait }

pub fn card(number: Int) -> Text { css("[data-card='{number}']") }

pub fn send(tab: BrowserTab, number: Int, towns: [Str]) {
  tab.click(card(number))
  for town in towns { tab.click("Bag to {town}") }
}

pub fn sleep_nights(tab: BrowserTab, nights: Int) {
  for _ in 0..nights {
    tab.click("Send the night mail")
    wait(3s)
  }
}
