import test_tabs { wait }
import ./player {
  advice, click_each, click_mat, color_on_mat, open_three_squares, open_workshop, sum,
}

with test_tabs

test "the needle refuses a twist, and sews the same two edges the right way round" {
  tab = open_three_squares()
  click_each(tab, ["Needle", "Thread", "Turn left", "Turn left", "Stitch"])
  expect advice(tab) == "That stitch would twist the surface, and sew its inside to its outside."
  expect sum(tab) == "8 2 3 9"
  click_each(tab, ["Turn left", "Stitch"])
  expect sum(tab) == "7 3 3 7"
}

test "the thread comes out when it's pulled, or when the tool or the shell changes" {
  tab = open_three_squares()
  click_each(tab, ["Needle", "Thread", each("Pull out", "Undo", "Square"), "Needle"])
  expect tab.is_visible("Thread")
}

test "the brush dyes the panel under the pointer, and the scissors leave a hole there" {
  tab = open_workshop()
  wait(2s)
  click_each(tab, ["Brush", "Brick"])
  click_mat(tab, 0.0, 0.0)
  dyed = color_on_mat(tab, 0.0, 0.0)
  expect dyed.r > 150 and dyed.g < 100 and sum(tab) == "18 7 5 16"

  tab.click("Scissors")
  click_mat(tab, 0.0, 0.0)
  expect color_on_mat(tab, 0.0, 0.1).a < 100 and sum(tab) == "18 3 4 19"
}

test "the scissors won't cut a shell in two" {
  tab = open_three_squares()
  click_each(tab, ["Scissors", "Cut out"])
  expect advice(tab) == "Without that panel, the shell would fall into pieces."
  expect sum(tab) == "8 2 3 9"
}
