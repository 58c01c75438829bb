// What becomes of the shell on the bench when another takes its place.
import test_tabs
import ./player { click_each, open_three_squares, pick_unfinished, sum, unfinished }

with test_tabs

test "a shell that New ball replaces outlasts a reload, and comes off the shelf when it's picked" {
  tab = open_three_squares()
  expect sum(tab) == "8 2 3 9" and unfinished(tab).is_empty()
  click_each(tab, ["New ball", "Dice"])
  tab.reload()
  expect sum(tab) == "4 0 1 5" and unfinished(tab) == ["3 panels"]
  pick_unfinished(tab, 0)
  expect sum(tab) == "8 2 3 9" and unfinished(tab).is_empty()
}
