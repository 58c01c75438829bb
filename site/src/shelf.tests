import json
import test_tabs { BrowserTab, css, wait }
import ./player { click_each, kick_pattern, open_workshop, paces, pump_up, sew_pattern, sum }
import ./samples

with test_tabs

test "pumped balls are kept once each, roundest first, and grant wishes" {
  set_time_limit(120s)
  tab = open_workshop()
  tab.click("Shelf")
  expect tab.has_text(css("dialog"), "nothing here yet") and tab.count(css(".wishes .met")) == 0
  tab.click("Close")
  for pattern in ["Dice", "Gem", "Dice"] {
    sew_pattern(tab, pattern)
    pump_up(tab)
  }

  tab.reload()
  tab.click("Shelf")
  expect tab.texts(css(".kept b")) == ["92% round", "85% round"]
  expect tab.texts(css(".wishes .met b")) == ["Mina", "Tomás"]
  tab.click(css(".kept:first-child .tile"))
  expect sum(tab) == "12 30 20 2"
}

test "the shelf remembers a ball's best roll, even if it's given away and got back" {
  set_time_limit(120s)
  tab = open_workshop()
  kick_pattern(tab, "Samosa")
  var best = paces(tab)
  for _ in 0..3 {
    tab.click("Kick again")
    wait(6s)
    best = max(best, paces(tab))
  }

  click_each(tab, ["Shelf", "Give away"])
  expect tab.count(css(".kept")) == 0
  tab.click("Get it back")
  expect tab.texts(css(".kept small")) == ["4 panels", "Best: {best.to_fixed(1)} paces"]
}

test "two tabs that pump at the same time both get their ball onto the shelf" {
  set_time_limit(120s)
  (first, second) = (open_workshop(), open_workshop())
  sew_pattern(first, "Samosa")
  first.click("Pump it up")
  sew_pattern(second, "Dice")
  second.click("Pump it up")
  for tab in [first, second] { click_each(tab, ["Pump", "Pump", "Pump", "Pump"]) }

  wait(2s)
  first.click("Shelf")
  expect first.texts(css(".kept b")) == ["85% round", "71% round"]
  expect first.has_text(css(".kept:first-child"), "6 panels")
  expect first.has_text(css(".kept:last-child"), "4 panels")
}

test "a goal is remembered even if the player leaves while the ball is still rolling" {
  set_time_limit(120s)
  tab = open_workshop()
  sew_pattern(tab, "Football")
  pump_up(tab)
  click_each(tab, ["Take it to the street", "Kick"])
  wait(6s)
  expect player.advice(tab).starts_with("Goal!")
  click_each(tab, ["Back to the bench", "Shelf"])
  expect tab.has_text(css(".kept"), "Best: 2")
}

test "what the player has done is on the shelf, however soon and by whatever way they leave" {
  set_time_limit(120s)
  (is_kicked, way_out) = (each(false, true), each("Back to the bench", "New ball", "reload"))
  tab = open_workshop()
  sew_pattern(tab, "Samosa")
  click_each(tab, ["Pump it up", "Pump", "Pump", "Pump", "Pump"])
  if is_kicked {
    wait(2s)
    click_each(tab, ["Take it to the street", "Kick"])
  }

  if way_out == "reload" { tab.reload() } else { tab.click(way_out) }
  if way_out == "New ball" { tab.click("Dice") }
  tab.click("Shelf")
  expect tab.texts(css(".kept b")) == ["71% round"]
  expect tab.has_text(css(".kept"), if is_kicked { "Best: " } else { "Not kicked yet" })
}

test "a ball that was shelved inside out gets its new rating when it's pumped again" {
  tab = open_workshop()
  sew_pattern(tab, "Samosa")
  pump_up(tab)
  shelved = tab.stored(:local, "shelf") else panic("the ball wasn't kept")
  tab.store(:local, "shelf", shelved.replace(`"roundness":71`, `"roundness":15`))
  expect tab.texts(css(".wishes .met b")) == ["Mina", "Lu"]

  tab.click("Back to the bench")
  pump_up(tab)
  tab.click("Shelf")
  expect tab.texts(css(".kept b")) == ["71% round"]
  expect tab.texts(css("dialog .wishes .met b")) == ["Mina", "Lu"]
}

// Opens the shelf, and clicks twice in one spot, where the first tile has its button for removing
// it.
fn click_twice_to_remove(tab: BrowserTab, pause: Duration) {
  tab.click("Shelf")
  wait(1s)
  tab.hover(css(".gallery > :first-child .icon"))
  for _ in 0..2 {
    tab.pointer_down()
    tab.pointer_up()
    wait(pause)
  }
}

test "a double click gives away one ball, however slow it is, and two clicks give away two" {
  (pause, left) = each((50ms, 2), (120ms, 2), (450ms, 2), (700ms, 1))
  tab = open_workshop(shelf: samples.shelf_of([:samosa, :dice, :diamond], []))
  click_twice_to_remove(tab, pause)
  expect tab.count(css(".kept")) == left
}

test "a ball that isn't pumped has no rating and grants no wish, and can be thrown away and got back" {
  set_time_limit(120s)
  tab = open_workshop()
  sew_pattern(tab, "Gem")
  click_each(tab, ["New ball", "Samosa", "Shelf"])
  expect tab.texts(css(".unfinished")) == ["20 panels Gem"] and tab.count(css(".kept")) == 0
  expect tab.count(css(".wishes .met")) == 0 and not tab.has_text(css("dialog"), "nothing here yet")
  wait(200ms)
  expect tab.color_at(css(".unfinished canvas"), 48.0, 48.0).a == 255
  tab.click("Throw away")
  expect tab.count(css(".unfinished")) == 0 and tab.has_text(css("dialog"), "nothing here yet")
  tab.click("Get it back")
  expect tab.texts(css(".unfinished")) == ["20 panels Gem"]
}

// A shelf that shows strips of 4, 3 and 2 panels, in that order.
fn three_strips() -> Contents {
  samples.shelf_of([], List.filled_by(3, i => samples.grown_work(samples.strip(i + 2))))
}

test "a shell that's got back has its old place" {
  tab = open_workshop(shelf: three_strips())
  tab.click("Shelf")
  wait(1s)
  click_each(tab, [css(".unfinished:nth-child(2) .icon"), "Get it back"])
  expect tab.texts(css(".unfinished")) == ["4 panels", "3 panels", "2 panels"]
}

test "a double click throws away one shell, however slow it is, and two clicks throw away two" {
  (pause, left) = each((50ms, 2), (450ms, 2), (700ms, 1))
  tab = open_workshop(shelf: three_strips())
  click_twice_to_remove(tab, pause)
  expect tab.count(css(".unfinished")) == left
}

test "a Gem's wishes stay granted once it's given away, even one shelved before wishes were saved" {
  set_time_limit(120s)
  is_old_save = each(false, true)
  tab = open_workshop()
  if is_old_save {
    gem = samples.pattern_work(:gem).saved()
    old_gem = "{json.encode(gem).cut_text(`,"id":`).0}\}"
    tab.store(:local, "bench", old_gem, is_heard: false)
    tab.store(
      :local,
      "shelf",
      `{"balls":[{"id":0,"work":` + old_gem + `,"roundness":92}],"next_id":1}`,
      is_heard: false,
    )
    tab.reload()
  } else {
    sew_pattern(tab, "Gem")
    pump_up(tab)
    expect tab.texts(css(".roundness")) == ["92%"]
    tab.click("Back to the bench")
  }

  other = open_workshop()
  click_each(tab, ["Shelf", "Give away", "Close", "New ball", "Dice"])
  tab.reload()
  for each_tab in [tab, other] {
    each_tab.click("Shelf")
    expect each_tab.count(css(".kept, .unfinished")) == 0
    expect each_tab.texts(css(".wishes .met b")) == ["Mina", "Tomás"]
  }
}

// A shelf with a Football and a tube on it, from when a kick could go any distance.
fn older_shelf(tubes_best: F64) -> Contents {
  var kept = Contents()
  kept.keep(samples.lidded_tube(:triangle, 15).saved(), 7, paces: tubes_best)
  kept.keep(samples.pattern_work(:football).saved(), 99, paces: 25.0)
  kept
}

test "a best of over 30 paces either way is forgotten, and its ball and its wish stay" {
  set_time_limit(120s)
  (best, shown) = each(
    (266.6, "Not kicked yet"),
    (30.1, "Not kicked yet"),
    (-79.0, "Not kicked yet"),
    (30.0, "Best: 30.0 paces"),
    (-20.9, "Best: -20.9 paces"),
  )
  tab = open_workshop(shelf: older_shelf(best))
  tab.click("Shelf")
  expect tab.texts(css(".kept b")) == ["99% round", "7% round"]
  expect tab.texts(css(".kept small")) == ["32 panels", "Best: 25.0 paces", "47 panels", shown]
  expect tab.texts(css(".wishes .met b")) == ["Mina", "Lu", "Ada"]
}

test "the next kick takes the place of a best that was forgotten" {
  set_time_limit(120s)
  (tile, least, most) = each(("first", 23.0, 27.0), ("last", 0.0, 15.0))
  tab = open_workshop(shelf: older_shelf(266.6))
  tab.click("Shelf")
  tab.click(css(".kept:{tile}-child .tile"))
  wait(1s)
  pump_up(tab)
  click_each(tab, ["Take it to the street", "Kick"])
  wait(12s)
  expect least < paces(tab) < most
  best = if tile == "first" { max(paces(tab), 25.0) } else { paces(tab) }
  tab.reload()
  tab.click("Shelf")
  expect tab.has_text(css(".kept:{tile}-child"), "Best: {best.to_fixed(1)} paces")
  expect tab.count(css(".kept")) == 2
}

test "balls that differ only in their pattern each have their own place and best kick" {
  set_time_limit(120s)
  presses = ["Stitch", "Stitch", "Turn left", "Pinch", "Stitch"]
  tab = open_workshop()
  click_each(tab, ["New ball", "Samosa"] + presses)
  pump_up(tab)
  click_each(tab, ["Take it to the street", "Kick"])
  wait(12s)
  tiles = ["4 panels", "Best: {paces(tab).to_fixed(1)} paces", "4 panels", "Not kicked yet"]
  click_each(tab, ["New ball", "Begin with a triangle"] + presses)
  pump_up(tab)
  tab.click("Shelf")
  expect tab.texts(css(".kept b")) == ["71% round", "71% round"]
  expect tab.texts(css(".kept small")) == tiles

  click_each(tab, [css(".kept:first-child .tile"), "Scissors", "Cut out"])
  expect tab.texts(css(".pattern")) == ["Samosa"]
  tab.click("Undo")
  pump_up(tab)
  tab.click("Shelf")
  expect tab.texts(css(".kept small")) == tiles
}
