import test_tabs { BrowserTab, css, wait }
import ./player {
  advice, click_each, click_mat, color_on_mat, open_three_squares, open_workshop, sum,
}

with test_tabs

test "the needle refuses a twist, and sews the same two edges the right way round" {
  tab = open_three_squares()
  click_each(tab, ["Needle", "Thread", "Turn left", "Turn left", "Stitch"])
  expect advice(tab) == "That stitch would twist the surface, and sew its inside to its outside."
  expect sum(tab) == "8 2 3 9"
  click_each(tab, ["Turn left", "Stitch"])
  expect sum(tab) == "7 3 3 7"
}

test "the thread comes out when it's pulled, or when the tool or the shell changes" {
  tab = open_three_squares()
  click_each(tab, ["Needle", "Thread", each("Pull out", "Undo", "Square"), "Needle"])
  expect tab.is_visible("Thread")
}

test "the brush dyes the panel under the pointer, and the scissors leave a hole there" {
  tab = open_workshop()
  wait(2s)
  click_each(tab, ["Brush", "Brick"])
  click_mat(tab, 0.0, 0.0)
  dyed = color_on_mat(tab, 0.0, 0.0)
  expect dyed.r > 150 and dyed.g < 100 and sum(tab) == "18 7 5 16"

  tab.click("Scissors")
  click_mat(tab, 0.0, 0.0)
  expect color_on_mat(tab, 0.0, 0.1).a < 100 and sum(tab) == "18 3 4 19"
}

test "the scissors won't cut a shell in two" {
  tab = open_three_squares()
  click_each(tab, ["Scissors", "Cut out"])
  expect advice(tab) == "Without that panel, the shell would fall into pieces."
  expect sum(tab) == "8 2 3 9"
}

test "the only panel can't be cut out, or sewn to itself" {
  tab = open_workshop()
  click_each(tab, ["New ball", "Begin with a square", "Scissors", "Cut out"])
  expect advice(tab) == "That’s the only panel. To begin with another, choose New ball."
  click_each(tab, ["Needle", "Thread", "Turn left", "Turn left", "Turn left"])
  expect advice(tab) == "That would sew a panel to itself."
  tab.click("Stitch")
  expect sum(tab) == "4 0 1 5"
}

fn chosen_dye(tab: BrowserTab) -> Text { tab.name_of(css(".dyes [aria-pressed=true]")) }

test "each shape and the brush keep their own dye" {
  set_time_limit(120s)
  tab = open_workshop()
  click_each(tab, ["New ball", "Begin with a square", "Olive", "Triangle"])
  expect chosen_dye(tab) == "Mustard"
  tab.click("Brush")
  expect chosen_dye(tab) == "Sky"
  click_each(tab, ["Coal", "Square"])
  expect chosen_dye(tab) == "Olive"
  tab.click("Stitch")
  expect player.dyed_panels(tab) == ["Brick square", "Olive square"]
  tab.click("Brush")
  expect chosen_dye(tab) == "Coal"
}

test "a dye that changes nothing is no step for Undo" {
  set_time_limit(120s)
  tab = open_workshop()
  click_each(tab, ["New ball", "Begin with a square", "Brush", "Brick", "Dye it", "Undo"])
  expect sum(tab) == "18 7 5 16"
  click_each(tab, ["Redo", "Brush", "Sky", "Dye it", "Undo"])
  expect sum(tab) == "4 0 1 5"
  tab.click("Undo")
  expect sum(tab) == "18 7 5 16"
}
