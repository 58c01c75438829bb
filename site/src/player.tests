// Steps and questions that the page tests share.
import test_tabs { BrowserTab, TestColor, css, open_tab, wait }

with test_tabs

pub fn open_workshop() -> BrowserTab {
  tab = open_tab("/")
  tab.set_frame_rate(10)
  tab
}

pub fn advice(tab: BrowserTab) -> Text { tab.texts(css(".advice")).join("") }

// A place on the mat, measured from its middle in halves of its shorter side.
pub fn on_mat(tab: BrowserTab, across: F64, down: F64) -> (F64, F64) {
  box = tab.bounding_box(css(".mat"))
  unit = min(box.width, box.height) / 2.0
  (box.width / 2.0 + across * unit, box.height / 2.0 + down * unit)
}

pub fn point(tab: BrowserTab, across: F64, down: F64) {
  (x, y) = on_mat(tab, across, down)
  tab.point_at(css(".mat"), x, y)
}

pub fn click_mat(tab: BrowserTab, across: F64, down: F64) {
  point(tab, across, down)
  tab.pointer_down()
  tab.pointer_up()
  wait(1s)
}

pub fn color_on_mat(tab: BrowserTab, across: F64, down: F64) -> TestColor {
  (x, y) = on_mat(tab, across, down)
  tab.color_at(css(".mat"), x, y)
}

// The corners, seams and panels, and what they come to.
pub fn sum(tab: BrowserTab) -> Text { tab.texts(css(".sum b")).join(" ") }

pub fn click_each(tab: BrowserTab, labels: [Str]) {
  for label in labels { tab.click(label) }
}

// Three squares round one corner, with the aim on the edge that finishes at their gap.
pub fn open_three_squares() -> BrowserTab {
  tab = open_workshop()
  click_each(tab, ["New ball", "Begin with a square", "Stitch", "Stitch"])
  tab
}

pub fn sew_pattern(tab: BrowserTab, pattern: Str) {
  click_each(tab, ["New ball", pattern, "Finish it"])
  expect test_tabs.becomes_true(60s, () => tab.is_visible("Pump it up"))
}

pub fn pump_up(tab: BrowserTab) {
  click_each(tab, ["Pump it up", "Pump", "Pump", "Pump", "Pump"])
  wait(2s)
}

// Sews a pattern, pumps it up, kicks it and waits for it to stop.
pub fn kick_pattern(tab: BrowserTab, pattern: Str) {
  sew_pattern(tab, pattern)
  pump_up(tab)
  click_each(tab, ["Take it to the street", "Kick"])
  wait(12s)
}

pub fn paces(tab: BrowserTab) -> F64 {
  tab.texts(css(".paces"))[0].to_float() else panic("the distance isn't a number")
}

// What the tiles under "Unfinished" say, in order.
pub fn unfinished(tab: BrowserTab) -> List<Text> {
  tab.click("Shelf")
  tiles = tab.texts(css(".unfinished"))
  tab.click("Close")
  tiles
}

// Picks a tile under "Unfinished", counting from 0.
pub fn pick_unfinished(tab: BrowserTab, place: Size) {
  tab.click("Shelf")
  tab.click(css(".unfinished:nth-child({place + 1}) .tile"))
}
