import test_tabs { css, wait }
import ./player { advice, color_on_mat, open_workshop, point, sum }

with test_tabs

test "the held panel is see-through until it's stitched on, and Undo takes it off again" {
  tab = open_workshop()
  tab.click("Sky")
  wait(2s)
  expect advice(tab) == "Stitch a hexagon on here, with 3 seams."
  expect tab.is_disabled("Undo") and color_on_mat(tab, 0.0, 0.5).a < 200

  tab.click("Stitch")
  wait(2s)
  sewn = color_on_mat(tab, 0.0, 0.3)
  expect sewn.a == 255 and sewn.b > 2 * sewn.r

  tab.click("Undo")
  expect tab.is_disabled("Undo") and not tab.is_disabled("Redo")
}

test "a double click sews one panel" {
  tab = open_workshop()
  wait(2s)
  for jitter in [0.0, 0.01] {
    point(tab, jitter, 0.55)
    tab.pointer_down()
    tab.pointer_up()
    wait(100ms)
  }

  tab.click("Undo")
  expect tab.is_disabled("Undo")
}

test "a drag turns the shell, and sews nothing" {
  tab = open_workshop()
  wait(2s)
  before = color_on_mat(tab, 0.0, 0.0)
  point(tab, 0.0, 0.0)
  tab.pointer_down()
  point(tab, 0.0, 0.4)
  tab.pointer_up()
  wait(1s)
  expect before.r < 100 and color_on_mat(tab, 0.1, 0.0).r > 150
  expect tab.is_disabled("Undo")
}

test "the ledger counts the shell's parts, through Undo and Redo" {
  tab = open_workshop()

  // The five panels have 29 edges, of which the seams take 14. Three corners are closed.
  expect sum(tab) == "18 7 5 16" and tab.texts(css(".curl")) == ["36° of 720°"]
  expect tab.has_text(css(".checks"), "15 edges are still open") and tab.count(css(".met")) == 1

  tab.click("Stitch")
  tab.click("Pentagon")
  tab.click("Stitch")
  expect sum(tab) == "22 12 7 17" and tab.texts(css(".curl")) == ["72° of 720°"]
  tab.click("Undo")
  expect sum(tab) == "20 10 6 16"
  tab.click("Redo")
  expect sum(tab) == "22 12 7 17"
}

test "four triangles make a ball, with one pinch" {
  tab = open_workshop()
  tab.click("New ball")
  tab.click("Begin with a triangle")
  expect sum(tab) == "3 0 1 4" and tab.has_text(css(".open-edges"), "aren’t seams yet")
  tab.click("Stitch")
  tab.click("Stitch")
  tab.click("Turn left")
  expect advice(tab) == "Pinch this corner shut with 1 seam. It will be 180° short of flat."
  tab.click("Pinch")
  expect advice(tab) == "Stitch a triangle on here, with 3 seams."
  tab.click("Stitch")
  expect sum(tab) == "4 6 4 2" and tab.count(css(".met")) == 3
  expect tab.texts(css(".curl")) == ["720° of 720°"] and tab.count(css(".open-edges")) == 0
}

test "a panel that's too wide is refused, and the page says by how much" {
  tab = open_workshop()
  tab.click("New ball")
  tab.click("Begin with a square")
  tab.click("Stitch")
  tab.click("Stitch")
  tab.click("Hexagon")
  tab.click("Stitch")
  expect advice(tab) == "There’s no room: a corner would have 30° too much leather."
  expect sum(tab) == "8 2 3 9"
}

test "the page warns before the pattern is left, and Undo goes back to it" {
  tab = open_workshop()
  tab.click("Stitch")
  expect advice(tab) == "Stitch a hexagon on here, with 2 seams. The pattern has a pentagon here."
  tab.click("Stitch")
  expect tab.has_text(css(".guidance"), "left the pattern")
  tab.click("Undo")
  expect tab.has_text(css(".guidance"), "chalk marks")
}

test "Undo brings back the shell and the pattern that a new ball replaced" {
  tab = open_workshop()
  tab.click("New ball")
  tab.click("Lantern")
  expect sum(tab) == "4 0 1 5" and advice(tab) == "Stitch a hexagon on here, with 1 seam."
  tab.click("Undo")
  expect sum(tab) == "18 7 5 16" and tab.texts(css(".pattern")) == ["Football"]
}
