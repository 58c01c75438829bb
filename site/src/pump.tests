import test_tabs { css, wait }
import ./player { click_each, open_workshop, pump_up, sew_pattern }

with test_tabs

test "only a ball can be pumped" {
  tab = open_workshop()
  expect not tab.is_visible("Pump it up")
  sew_pattern(tab, "Dice")
  expect tab.is_visible("Pump it up")
  click_each(tab, ["Scissors", "Cut out"])
  expect not tab.is_visible("Pump it up")
}

test "a cube swells as it's pumped, and gets its stars when it's full" {
  tab = open_workshop()
  sew_pattern(tab, "Dice")
  tab.click("Pump it up")
  expect tab.texts(css(".roundness")) == ["58%"]

  click_each(tab, ["Pump", "Pump", "Pump"])
  wait(2s)
  expect tab.count(css(".stars")) == 0

  click_each(tab, ["Pump", "Pump", "Pump"])
  wait(2s)
  expect tab.texts(css(".roundness")) == ["85%"]
  expect tab.count(css(".earned")) == 3 and tab.is_visible("A bit knobbly")
}

test "the shell is still on the bench after it has been pumped" {
  tab = open_workshop()
  sew_pattern(tab, "Samosa")
  pump_up(tab)
  tab.click("Back to the bench")
  expect player.sum(tab) == "4 6 4 2"
}
