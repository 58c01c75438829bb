import test_tabs { BrowserTab, TestColor, css, wait }
import ./player { click_each, open_workshop, pump_up, sew_pattern }

with test_tabs

test "only a ball can be pumped" {
  tab = open_workshop()
  expect not tab.is_visible("Pump it up")
  sew_pattern(tab, "Dice")
  expect tab.is_visible("Pump it up")
  click_each(tab, ["Scissors", "Cut out"])
  expect not tab.is_visible("Pump it up")
}

test "a cube swells as it's pumped, and gets its stars when it's full" {
  tab = open_workshop()
  sew_pattern(tab, "Dice")
  tab.click("Pump it up")
  expect tab.texts(css(".roundness")) == ["58%"]

  click_each(tab, ["Pump", "Pump", "Pump"])
  wait(2s)
  expect tab.count(css(".stars")) == 0

  click_each(tab, ["Pump", "Pump", "Pump"])
  wait(2s)
  expect tab.texts(css(".roundness")) == ["85%"]
  expect tab.count(css(".earned")) == 3 and tab.is_visible("A bit knobbly")
}

test "the shell is still on the bench after it has been pumped" {
  tab = open_workshop()
  sew_pattern(tab, "Samosa")
  pump_up(tab)
  tab.click("Back to the bench")
  expect player.sum(tab) == "4 6 4 2"
}

// The leather's colors along a line across the ball, which is to the right of the pump.
fn colors_across(tab: BrowserTab) -> List<TestColor> {
  List
    .filled_by(90, i => player.color_on_mat(tab, -0.5 + 0.02 * F64(i), -0.2))
    .filter(color => color.a == 255)
}

test "the ball is drawn in its own dyes, and wider once it's pumped" {
  tab = open_workshop()
  tab.set_reduced_motion(true)
  sew_pattern(tab, "Lantern")
  tab.click("Pump it up")
  wait(1s)
  slack = colors_across(tab)
  click_each(tab, ["Pump", "Pump", "Pump", "Pump"])
  wait(2s)
  tight = colors_across(tab)
  expect tight.size > slack.size
  expect tight.any(brick => brick.r > 2 * brick.b) and tight.count(cream => cream.g > 190) > 10
}

test "a samosa that closes inside out is as round as any other, once it's pumped" {
  tab = open_workshop()
  click_each(tab, ["New ball", "Samosa", "Stitch", "Stitch", "Turn right", "Stitch", "Finish it"])
  wait(4s)
  expect player.sum(tab) == "4 6 4 2"
  pump_up(tab)
  expect tab.texts(css(".roundness")) == ["71%"] and tab.texts(css(".wishes .met b")) == ["Mina"]
}
