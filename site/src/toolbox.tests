import test_tabs
import ./player { advice, click_each, open_three_squares, sum }

with test_tabs

test "the needle refuses a twist, and sews the same two edges the right way round" {
  tab = open_three_squares()
  click_each(tab, ["Needle", "Thread", "Turn left", "Turn left", "Stitch"])
  expect advice(tab) == "That stitch would twist the surface, and sew its inside to its outside."
  expect sum(tab) == "8 2 3 9"
  click_each(tab, ["Turn left", "Stitch"])
  expect sum(tab) == "7 3 3 7"
}

test "the thread comes out when it's pulled, or when the tool or the shell changes" {
  tab = open_three_squares()
  click_each(tab, ["Needle", "Thread", each("Pull out", "Undo", "Square"), "Needle"])
  expect tab.is_visible("Thread")
}
