// What a second click does, after the first has picked a tile and closed its dialog.
import test_tabs { BrowserTab, css, wait }
import ./player { click_each, open_workshop, pump_up, sew_pattern, sum }

with test_tabs

// Clicks the middle of a tile, and returns where that was in the window.
fn pick(tab: BrowserTab, tile: Str) -> (F64, F64) {
  tab.hover(tile)
  box = tab.bounding_box(tile)
  tab.pointer_down()
  tab.pointer_up()
  (box.x + box.width / 2.0, box.y + box.height / 2.0)
}

// Clicks whatever is at that place in the window.
fn click_at(tab: BrowserTab, x: F64, y: F64) {
  tab.point_at(css(".page"), x, y - tab.bounding_box(css(".page")).y)
  tab.pointer_down()
  tab.pointer_up()
}

fn double_click(tab: BrowserTab, tile: Str) -> (F64, F64) {
  (x, y) = pick(tab, tile)
  wait(120ms)
  click_at(tab, x + 1.0, y)
  (x, y)
}

test "a double click on a shelved ball doesn't cut it" {
  set_time_limit(120s)
  tab = open_workshop()
  for pattern in ["Dice", "Dozen"] {
    sew_pattern(tab, pattern)
    pump_up(tab)
  }

  click_each(tab, ["Back to the bench", "Scissors"])
  wait(2s)
  tab.click("Shelf")
  _ = double_click(tab, css(".kept:last-child .tile"))
  expect sum(tab) == "8 12 6 2"
}

test "a double click on a pattern doesn't stitch, but a click a second later does" {
  set_time_limit(120s)
  tab = open_workshop()
  tab.click("New ball")
  (x, y) = double_click(tab, "Dice")
  expect sum(tab) == "4 0 1 5"
  wait(1s)
  click_at(tab, x, y)
  expect sum(tab) == "6 1 2 7"
}
