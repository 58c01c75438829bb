import test_tabs { BrowserTab, TestColor, css, wait }
import ./player { advice, click_each, click_mat, open_workshop, pump_up, sew_bump, sew_pattern }

with test_tabs

test "only a ball can be pumped" {
  tab = open_workshop()
  expect not tab.is_visible("Pump it up")
  sew_pattern(tab, "Dice")
  expect tab.is_visible("Pump it up")
  click_each(tab, ["Scissors", "Cut out"])
  expect not tab.is_visible("Pump it up")
}

test "a cube swells as it's pumped, and gets its stars when it's full" {
  tab = open_workshop()
  sew_pattern(tab, "Dice")
  tab.click("Pump it up")
  expect tab.texts(css(".roundness")) == ["58%"]

  click_each(tab, ["Pump", "Pump", "Pump"])
  wait(2s)
  expect tab.count(css(".stars")) == 0

  click_each(tab, ["Pump", "Pump", "Pump"])
  wait(2s)
  expect tab.texts(css(".roundness")) == ["85%"]
  expect tab.count(css(".earned")) == 3 and tab.is_visible("A bit knobbly")
}

test "a click on the ball pumps it, and a drag doesn't" {
  set_time_limit(120s)
  tab = open_workshop()
  sew_pattern(tab, "Dice")
  tab.click("Pump it up")
  click_mat(tab, 0.3, 0.0)
  expect advice(tab) == "Pump until the leather is tight: 1 of 4 strokes."

  (x, y) = player.on_mat(tab, 0.3, 0.0)
  tab.pointer_down()
  tab.point_at(css(".mat"), x + 80.0, y)
  tab.pointer_up()
  wait(1s)
  expect advice(tab) == "Pump until the leather is tight: 1 of 4 strokes."

  for _ in 0..3 { click_mat(tab, 0.3, 0.0) }
  expect advice(tab) == "It’s as tight as a drum. Drag it to look it over."
  expect player.shelved_balls(tab) == ["85% round"]
}

test "a Samosa, a Dozen and a Star each get their stars and title, and grant two wishes in all" {
  set_time_limit(240s)
  tab = open_workshop()
  for (pattern, roundness, stars, title) in [
    ("Samosa", "71%", 2, "A handsome potato"),
    ("Dozen", "95%", 4, "A proper street ball"),
    ("Star", "96%", 5, "Fit for a cup final"),
  ] {
    sew_pattern(tab, pattern)
    pump_up(tab)
    expect tab.texts(css(".roundness, .title")) == [roundness, title]
    expect tab.count(css(".earned")) == stars
  }

  expect tab.texts(css(".wishes .met b")) == ["Mina", "Ada"]
}

test "the shell is still on the bench after it has been pumped" {
  tab = open_workshop()
  sew_pattern(tab, "Samosa")
  pump_up(tab)
  tab.click("Back to the bench")
  expect player.sum(tab) == "4 6 4 2"
}

// The leather's colors along a line across the ball, which is to the right of the pump.
fn colors_across(tab: BrowserTab) -> List<TestColor> {
  List
    .filled_by(90, i => player.color_on_mat(tab, -0.5 + 0.02 * F64(i), -0.2))
    .filter(color => color.a == 255)
}

test "the ball is drawn in its own dyes, and wider once it's pumped" {
  tab = open_workshop()
  tab.set_reduced_motion(true)
  sew_pattern(tab, "Lantern")
  tab.click("Pump it up")
  wait(1s)
  slack = colors_across(tab)
  click_each(tab, ["Pump", "Pump", "Pump", "Pump"])
  wait(2s)
  tight = colors_across(tab)
  expect tight.size > slack.size
  expect tight.any(brick => brick.r > 2 * brick.b) and tight.count(cream => cream.g > 190) > 10
}

test "a samosa that closes inside out is as round as any other, once it's pumped" {
  tab = open_workshop()
  click_each(tab, ["New ball", "Samosa", "Stitch", "Stitch", "Turn right", "Stitch", "Finish it"])
  wait(4s)
  expect player.sum(tab) == "4 6 4 2"
  pump_up(tab)
  expect tab.texts(css(".roundness")) == ["71%"] and tab.texts(css(".wishes .met b")) == ["Mina"]
}

// How many places in a grid over the ball have about the shade for that height.
fn count_shaded(tab: BrowserTab, height: F64) -> Int {
  (red, green, blue) = lumps.color(height)
  List
    .filled_by(
      64,
      i => player.color_on_mat(tab, -0.1 + 0.13 * F64(i % 8), -0.5 + 0.13 * F64(i / 8)),
    )
    .count(it => (it.r - red).abs() + (it.g - green).abs() + (it.b - blue).abs() < 70)
}

test "a tight ball's lumps can be shown, with a key, from the keyboard and on a phone" {
  set_time_limit(240s)
  tab = open_workshop()
  tab.set_reduced_motion(true)
  sew_bump(tab, "Football")
  click_each(tab, ["Pump it up", "Pump", "Pump", "Pump"])
  wait(2s)
  expect not tab.is_visible("Show the lumps")
  tab.click("Pump")
  wait(1s)
  expect tab.texts(css(".roundness")) == ["88%"] and tab.texts(css(".wishes .met b")) == ["Mina"]
  expect count_shaded(tab, 0.1) == 0

  for key in ["tab", "space"] { tab.press(key) }
  wait(300ms)
  expect tab.is_checked("Show the lumps") and tab.texts(css(".lump-key b")) == ["88%", "100%"]
  expect count_shaded(tab, 0.1) > 32

  tab.resize(320, 640)
  expect not tab.overflows_horizontally(css("html, .advice, .controls"))
  tab.click("Show the lumps")
  expect tab.count(css(".lump-key")) == 0
}
