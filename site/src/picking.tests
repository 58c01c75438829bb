// What a second click does, after the first has picked a tile and closed its dialog.
import test_tabs { BrowserTab, css, wait }
import ./leather { Shape }
import ./patterns { Pattern }
import ./player { click_each, open_workshop, pump_up, sew_pattern, sum }
import ./samples

with test_tabs

// Clicks the middle of a tile, and returns where that was in the window.
fn pick(tab: BrowserTab, tile: Str, has_touch: Bool = false) -> (F64, F64) {
  tab.hover(tile)
  box = tab.bounding_box(tile)
  if has_touch { tab.tap(tile) } else { tab.click(tile) }
  (box.x + box.width / 2.0, box.y + box.height / 2.0)
}

// Clicks whatever is at that place in the window.
fn click_at(tab: BrowserTab, x: F64, y: F64) {
  tab.point_at(css(".page"), x, y - tab.bounding_box(css(".page")).y)
  tab.pointer_down()
  tab.pointer_up()
}

fn double_click(tab: BrowserTab, tile: Str) -> (F64, F64) {
  (x, y) = pick(tab, tile)
  wait(120ms)
  click_at(tab, x + 1.0, y)
  (x, y)
}

test "a double click on a shelved ball doesn't cut it" {
  set_time_limit(120s)
  tab = open_workshop()
  for pattern in ["Dice", "Dozen"] {
    sew_pattern(tab, pattern)
    pump_up(tab)
  }

  click_each(tab, ["Back to the bench", "Scissors"])
  wait(2s)
  tab.click("Shelf")
  _ = double_click(tab, css(".kept:last-child .tile"))
  expect sum(tab) == "8 12 6 2"
}

test "a double click on a pattern doesn't stitch, but a click a second later does" {
  set_time_limit(120s)
  tab = open_workshop()
  tab.click("New ball")
  (x, y) = double_click(tab, "Dice")
  expect sum(tab) == "4 0 1 5"
  wait(1s)
  click_at(tab, x, y)
  expect sum(tab) == "6 1 2 7"
}

// The button that opens each tile's dialog, and the tile.
fn every_tile() -> List<(Text, Text)> {
  new_balls = Shape.all.map(it => "Begin with a {it.name}") + Pattern.all.map(it => "{it.label}")
  shelved = List.filled_by(5, i => css(".kept:nth-child({i + 1}) .tile"))
    + List.filled_by(5, i => css(".unfinished:nth-child({i + 1}) .tile"))
  new_balls.map(it => ("New ball", it)) + shelved.map(it => ("Shelf", it))
}

// The shell, the aim, what's in hand, what's open, what the cobbler is doing, and the focus.
fn state(tab: BrowserTab) -> List<Text> {
  tab.texts(css(".sum b, .advice, [aria-pressed=true], dialog, .offer, .pair button, :focus"))
    + [tab.name_of(css(".dyes [aria-pressed=true]"))]
}

test "a second click or tap where any tile was does nothing, whatever lies under it" {
  set_time_limit(480s)
  (width, height, has_touch) = each((1280, 800, false), (800, 600, false), (390, 800, true))
  strips = List.filled_by(6, i => samples.grown_work(samples.strip(i + 2)))
  shelf = samples.shelf_of(Pattern.all[..6], strips)
  tab = open_workshop(shelf: shelf, size: (width, height), has_touch: has_touch, frame_rate: 4)
  for turn, (opener, tile) in every_tile() {
    click_each(tab, ["Scissors", opener])
    (x, y) = pick(tab, tile, has_touch: has_touch)
    wait([20ms, 120ms, 450ms][turn % 3])

    top = tab.bounding_box(css(".page")).y
    if has_touch {
      before = state(tab)

      // A finger doesn't come down in quite the same place.
      tab.finger_down(css(".page"), x + 8.0, y - top - 8.0)
      tab.finger_up()
      expect state(tab) == before
    } else {
      tab.point_at(css(".page"), x + 1.0, y - top)
      before = state(tab)
      tab.pointer_down()
      tab.pointer_up()
      expect state(tab) == before
    }

    wait(500ms)
  }
}

test "a click somewhere else, or a key, works at once" {
  tab = open_workshop()
  tab.click("New ball")
  _ = pick(tab, "Dice")
  tab.press("s")
  _ = pick(tab, "Stitch")
  expect sum(tab) == "8 2 3 9"
}
