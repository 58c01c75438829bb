import test_tabs { BrowserTab, TestColor, css, wait }
import ./patterns { Pattern }
import ./player { color_on_mat, open_three_squares, open_workshop, pump_up, sew_pattern, sum }
import ./samples

with test_tabs

test "a corner can be pinched and a panel added from the keyboard" {
  tab = open_three_squares()
  for key in ["left", "s", "3", "s"] { tab.press(key) }
  expect sum(tab) == "8 4 4 8"
  tab.press("ctrl+z")
  expect sum(tab) == "7 3 3 7"
}

test "the keys leave the shell alone while the help is open, or the ball is on the pump" {
  tab = open_workshop()
  tab.click("Help")
  tab.press("s")
  tab.press("escape")
  expect sum(tab) == "18 7 5 16"

  sew_pattern(tab, "Samosa")
  pump_up(tab)
  tab.press("ctrl+z")
  tab.click("Back to the bench")
  expect sum(tab) == "4 6 4 2"
}

fn colors_across(tab: BrowserTab) -> List<TestColor> {
  List.filled_by(12, i => color_on_mat(tab, -0.55 + 0.1 * F64(i), -0.2))
}

test "the keyboard can zoom in on the shell" {
  tab = open_workshop()
  wait(3s)
  expect color_on_mat(tab, 0.0, -0.7).a == 0
  for _ in 0..5 { tab.press("+") }
  wait(1s)
  expect color_on_mat(tab, 0.0, -0.7).a == 255
}

test "a key shows whatever a drag in that direction does, on the bench and on the pump" {
  set_time_limit(120s)
  is_pumped = each(false, true)
  cube = samples.wrapped_work(Pattern.dice.finished())
  keyed = open_workshop(browser: "keyed", bench: cube)
  dragged = open_workshop(browser: "dragged", bench: cube)
  for tab in [keyed, dragged] {
    // The ball would otherwise turn by itself on the pump.
    tab.set_reduced_motion(true)
    if is_pumped { tab.click("Pump it up") }
  }

  wait(3s)
  drags: List<(Text, F64, F64)> = [
    ("left", -40.0, 0.0), ("up", 0.0, -40.0), ("right", 40.0, 0.0), ("down", 0.0, 40.0),
  ]
  for (key, across, down) in drags {
    before = colors_across(keyed)
    keyed.press("shift+{key}")
    dragged.point_at(css(".mat"), 100.0, 100.0)
    dragged.pointer_down()
    dragged.point_at(css(".mat"), 100.0 + across, 100.0 + down)
    dragged.pointer_up()
    wait(300ms)
    expect colors_across(keyed) == colors_across(dragged) and colors_across(keyed) != before
  }
}
