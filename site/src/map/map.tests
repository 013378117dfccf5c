import test_tabs { BoundingBox, BrowserTab, css, open_tab }
import ../helpers { go_to_season, open_on_laptop, pick, send, sleep_nights }
import ../rules/towns { Town }
import ./geography { spot }

with test_tabs

fn place_of(tab: BrowserTab, selector: Str) -> Text? { tab.attribute(css(selector), "transform") }

fn traveler_days(tab: BrowserTab, town: Str) -> List<Text> {
  tab.texts(css("[data-dates={town}] .traveler-days"))
}

test "the map has every town, railway and sea lane" {
  tab = open_tab("/")
  expect tab.count(css(".town")) == 13
  expect tab.count(css(".rails")) == 11 and tab.count(css(".sea-lane")) == 8
}

test "towns are tagged with the traveler's days, and with the day when the card comes" {
  tab = open_tab("/")
  send(tab, 0, ["Marram", "Amble"])
  expect ["brine", "amble", "cinder"].flat_map(town => traveler_days(tab, town))
    == ["1", "2–4", "5–9"]
  expect tab.count(css(".traveler-days")) == 3
  expect tab.texts(css("[data-dates=marram] .card-day")) == ["2"]
  expect tab.texts(css("[data-dates=amble]:has(.meeting) .card-day")) == ["3"]
  expect tab.count(css(".route")) == 2 and tab.count(css(".tour")) == 2
  path = tab.attribute(css(".route[data-to=amble]"), "d") else ""
  expect path.starts_with("M 236.0 290.0") and path.ends_with("108.0 178.0")
}

test "the map doesn't give away which town a hint means" {
  tab = open_tab("/")
  sleep_nights(tab, 2)
  pick(tab, 2)
  expect traveler_days(tab, "cinder") == ["5–6?"] and traveler_days(tab, "lull") == ["5–6?"]
  expect tab.count(css(".tour[data-to=cinder]")) == 0
  expect tab.count(css("[data-traveler=bruno]")) == 1
  sleep_nights(tab, 2)
  expect tab.count(css("[data-traveler=bruno]")) == 0
}

test "pieces stand in their towns, and a card at sea is halfway across on a ship" {
  tab = open_tab("/")
  send(tab, 1, ["Brine", "Eider"])
  expect place_of(tab, "[data-piece='1']") == place_of(tab, "[data-town=farthing]")
  expect place_of(tab, "[data-traveler=odile]") == place_of(tab, "[data-town=brine]")
  sleep_nights(tab, 2)
  expect place_of(tab, "[data-traveler=odile]") == place_of(tab, "[data-town=amble]")
  expect place_of(tab, "[data-piece='1']:has(.drawing)") == "translate(470.4 106.8)"
}

test "clicking a town books the bag that goes there, if there is one" {
  tab = open_tab("/")
  tab.click(css("[data-town=lull]"))
  expect tab.is_visible("Bags leaving Farthing")
  tab.click(css("[data-town=inkle]"))
  expect tab.is_visible("Onward bags from Inkle, which the card reaches on Tue 2")
}

test "panning the map from a town doesn't book its bag" {
  tab = open_on_laptop()
  tab.click("Zoom in")
  test_tabs.wait(1s)
  tab.drag(css("[data-town=inkle]"), css("[data-town=farthing]"))
  expect tab.is_visible("Bags leaving Farthing")
}

fn are_buttons_clear_of(tab: BrowserTab, boxes: [BoundingBox]) -> Bool {
  ["Zoom in", "Zoom out", "Show all"]
    .map(label => tab.bounding_box(label))
    .all(button => not boxes.any(box => box.overlaps(button)))
}

test "the zoom buttons cover no town, name or tag" {
  set_time_limit(120s)
  (width, height) = each((800, 360), (844, 390), (360, 740), (1024, 768), (1366, 768))
  tab = open_tab("/")
  tab.resize(width, height)
  labels = css(".town .dot, .town text, .dates rect")
  expect are_buttons_clear_of(tab, tab.bounding_boxes(labels))
  sleep_nights(tab, 1)
  pick(tab, 1)
  expect ["lull", "kettle", "jetsam"].flat_map(town => traveler_days(tab, town))
    == ["4–5", "6–9", "10–12"]
  expect are_buttons_clear_of(tab, tab.bounding_boxes(labels))
}

// Where the map's whole viewBox is drawn, going by where two of its towns are.
fn sheet(tab: BrowserTab) -> BoundingBox {
  view_box = tab.attribute(css(".chart svg[role=img]"), "viewBox") else panic("it has no viewBox")
  [x, y, width, height] =
    view_box.words().list().filter_map(it => it.to_float()) else panic("that isn't a box")
  west = tab.bounding_box(css("[data-town=amble] .dot"))
  east = tab.bounding_box(css("[data-town=lull] .dot"))
  scale = (east.x - west.x) / (spot(:lull).x - spot(:amble).x)
  BoundingBox {
    x: west.x + west.width / 2.0 + (x - spot(:amble).x) * scale,
    y: west.y + west.height / 2.0 + (y - spot(:amble).y) * scale,
    width: width * scale,
    height: height * scale,
  }
}

// The widths include both sides of each change of layout. Only the first season has the coach.
test "in any window, the whole map fits its frame, and the zoom buttons cover no part of it" {
  set_time_limit(120s)
  season = each("Thaw 1903", "Blossom 1903")
  tab = open_tab("/")
  go_to_season(tab, season)
  for width in [320, 360, 560, 760, 761, 844, 1024, 1100, 1101, 1366, 1920] {
    for height in [360, 768, 1200] {
      tab.resize(width, height)
      (map, frame) = (sheet(tab), tab.bounding_box(css(".chart")))
      expect are_buttons_clear_of(tab, [map])
      expect frame.x - 1.0 <= map.x and map.x + map.width <= frame.x + frame.width + 1.0
      expect frame.y - 1.0 <= map.y and map.y + map.height <= frame.y + frame.height + 1.0
    }
  }
}

test "rides that are over fade, and only arrivals that are still to come have dates" {
  tab = open_tab("/")
  send(tab, 0, ["Marram", "Amble"])
  sleep_nights(tab, 1)
  pick(tab, 0)
  expect tab.attribute(css(".route.past"), "data-to") == "marram"
  expect tab.texts(css(".card-day")) == ["3"]
  expect tab.attribute(css(".tour"), "data-to") == "cinder"
}

test "cards in the same town don't hide each other" {
  tab = open_on_laptop()
  [first, second] = tab.bounding_boxes(css(".letter .paper")) else panic("there aren't two cards")
  expect second.x + second.width > first.x + first.width + 3.0
}

// The town that a piece is on or very near, if there is one.
fn town_near(tab: BrowserTab, selector: Str) -> Town? {
  transform = place_of(tab, selector) else panic("it has no place")
  numbers = transform.cut(')').0.replace("translate(", "").words().list()
  [x, y] = numbers.filter_map(it => it.to_float()) else panic("that isn't a point")
  Town.all.first_where(town => (spot(town).x - x).abs() + (spot(town).y - y).abs() < 30.0)
}

// Sunday's two slow ships are halfway across when Monday's 23 services set out.
test "just after dusk, a card is still near the town that it left, and slow ships are far out" {
  tab = open_tab("/")
  send(tab, 0, ["Marram"])
  tab.click("Send the night mail")
  test_tabs.wait(80ms)
  expect tab.count(css("[data-piece='0'] .drawing")) == 1
  expect town_near(tab, "[data-piece='0']") == :farthing
  towns = List.filled_by(25, i => town_near(tab, ".service:nth-child({i + 1})"))
  expect towns.count(town => town is none) == 2 and towns.count(town => town == :farthing) == 3
}
