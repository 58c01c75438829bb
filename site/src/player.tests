// Steps and questions that the page tests share.
import json
import test_tabs { BrowserTab, TestColor, css, wait }
import ./keeping { Contents }
import ./work { SavedWork, Work }

with test_tabs

// Opens the page, with `bench` and `shelf` already saved if they're given. Tabs of one browser
// share their saves. The frame rate is low because a test has to draw every frame that it waits
// for.
pub fn open_workshop(
  address: Str = "/",
  browser: Str = "tab",
  bench: Work? = none,
  shelf: Contents? = none,
  size: (Int, Int)? = none,
  has_touch: Bool = false,
  frame_rate: Int = 10,
) -> BrowserTab {
  tab = test_tabs.open_blank_tab(browser: browser)
  if has_touch { tab.add_touch_screen() }
  if size is some((width, height)) { tab.resize(width, height) }
  if bench is some(work) { store_bench(tab, work) }
  if shelf is some(contents) { store_shelf(tab, contents) }
  tab.set_frame_rate(frame_rate)
  tab.visit(address)
  tab
}

// A page that's open takes these for another tab's saves.
pub fn store_bench(tab: BrowserTab, work: Work) {
  tab.store(:local, "bench", json.encode(work.saved()))
}

pub fn store_shelf(tab: BrowserTab, contents: Contents) {
  tab.store(:local, "shelf", json.encode(contents))
}

pub fn saved_bench(tab: BrowserTab) -> SavedWork {
  json.decode<SavedWork>(tab.stored(:local, "bench") else panic("nothing is saved"))
}

pub fn advice(tab: BrowserTab) -> Text { tab.texts(css(".advice")).join("") }

// A place on the mat, measured from its middle in halves of its shorter side.
pub fn on_mat(tab: BrowserTab, across: F64, down: F64) -> (F64, F64) {
  box = tab.bounding_box(css(".mat"))
  unit = min(box.width, box.height) / 2.0
  (box.width / 2.0 + across * unit, box.height / 2.0 + down * unit)
}

pub fn point(tab: BrowserTab, across: F64, down: F64) {
  (x, y) = on_mat(tab, across, down)
  tab.point_at(css(".mat"), x, y)
}

pub fn click_mat(tab: BrowserTab, across: F64, down: F64) {
  point(tab, across, down)
  tab.pointer_down()
  tab.pointer_up()
  wait(1s)
}

pub fn color_on_mat(tab: BrowserTab, across: F64, down: F64) -> TestColor {
  (x, y) = on_mat(tab, across, down)
  tab.color_at(css(".mat"), x, y)
}

// The corners, seams and panels, and what they come to.
pub fn sum(tab: BrowserTab) -> Text { tab.texts(css(".sum b")).join(" ") }

pub fn panels(tab: BrowserTab) -> Int {
  tab.texts(css(".sum b"))[2].to_int() else panic("the count isn't a number")
}

pub fn dyed_panels(tab: BrowserTab) -> List<Text> {
  saved_bench(tab).scraps.map(it => "{it.dye.label} {it.shape.name}").sorted()
}

pub fn click_each(tab: BrowserTab, labels: [Str]) {
  for label in labels { tab.click(label) }
}

// Three squares round one corner, with the aim on the edge that finishes at their gap.
pub fn open_three_squares() -> BrowserTab {
  tab = open_workshop()
  click_each(tab, ["New ball", "Begin with a square", "Stitch", "Stitch"])
  tab
}

pub fn sew_pattern(tab: BrowserTab, pattern: Str) {
  click_each(tab, ["New ball", pattern, "Finish it"])
  expect test_tabs.becomes_true(60s, () => tab.is_visible("Pump it up"))
}

pub fn pump_up(tab: BrowserTab) {
  click_each(tab, ["Pump it up", "Pump", "Pump", "Pump", "Pump"])
  wait(2s)
}

// Sews a pattern, pumps it up, kicks it and waits for it to stop.
pub fn kick_pattern(tab: BrowserTab, pattern: Str) {
  sew_pattern(tab, pattern)
  pump_up(tab)
  click_each(tab, ["Take it to the street", "Kick"])
  wait(12s)
}

pub fn paces(tab: BrowserTab) -> F64 {
  tab.texts(css(".paces"))[0].to_float() else panic("the distance isn't a number")
}

// What the tiles under "Unfinished" say, in order.
pub fn unfinished(tab: BrowserTab) -> List<Text> {
  tab.click("Shelf")
  tiles = tab.texts(css(".unfinished"))
  tab.click("Close")
  tiles
}

// How round each ball on the shelf is, in order.
pub fn shelved_balls(tab: BrowserTab) -> List<Text> {
  tab.click("Shelf")
  ratings = tab.texts(css(".kept b"))
  tab.click("Close")
  ratings
}

// Picks a tile under "Unfinished", counting from 0.
pub fn pick_unfinished(tab: BrowserTab, place: Size) {
  tab.click("Shelf")
  tab.click(css(".unfinished:nth-child({place + 1}) .tile"))
}

// What the cobbler would do, once he has thought about it.
pub fn plan(tab: BrowserTab) -> Text {
  expect test_tabs.becomes_true(10s, () => not tab.has_text(css(".plan"), "thinking"))
  tab.texts(css(".plan")).join("")
}

// How many panels he would cut out, and how many he would add.
pub fn counts(tab: BrowserTab) -> (Int, Int) {
  words = plan(tab).replace("none", "0").replace(".", "").split(' ').list()
  ["He", "would", "cut", cuts, "and", "add", additions] = words else panic("he has no plan")
  (cuts.to_int() else panic("no number"), additions.to_int() else panic("no number"))
}

pub fn crosses(tab: BrowserTab) -> Int {
  rest = tab.name_of(css(".mat")).cut_text("with ").1 else return 0
  rest.cut(' ').0.to_int() else panic("no number")
}

// Finishes a pattern, cuts out its first panel, which is a pentagon, and puts in five triangles.
pub fn sew_bump(tab: BrowserTab, pattern: Str) {
  sew_pattern(tab, pattern)
  click_each(tab, ["Scissors", "Cut out", "Triangle"])
  for _ in 0..5 { tab.click("Stitch") }
}
