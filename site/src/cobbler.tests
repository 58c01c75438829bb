import test_tabs { css, wait }
import ./player { click_each, open_workshop, sum }

with test_tabs

test "following the hints makes the pattern's ball" {
  tab = open_workshop()
  click_each(tab, ["New ball", "Dice"])
  while tab.is_visible("Hint") {
    tab.click("Hint")
    tab.click(if tab.is_visible("Pinch") { "Pinch" } else { "Stitch" })
  }

  expect sum(tab) == "8 12 6 2"
}

test "the cobbler finishes the football, and one Undo takes back all that he did" {
  tab = open_workshop()
  tab.click("Finish it")
  wait(10s)
  expect sum(tab) == "60 90 32 2"
  tab.click("Undo")
  expect sum(tab) == "18 7 5 16" and tab.is_disabled("Undo")
}

test "the cobbler stops when he's told to, or when the player takes over" {
  tab = open_workshop()
  tab.click("Finish it")
  wait(1s)
  tab.click(each("Stop", "Undo"))
  left_at = sum(tab)
  wait(2s)
  expect sum(tab) == left_at and tab.is_visible("Finish it")
}

test "a hint survives the mouse crossing the mat on its way to the button" {
  tab = player.open_three_squares()
  tab.click("Hint")
  wait(2s)
  hinted = player.advice(tab)
  player.point(tab, 0.3, 0.3)
  expect player.advice(tab) != hinted
  tab.hover("Turn left")
  expect player.advice(tab) == hinted
}

test "on a phone, asking the cobbler brings the mat back into view" {
  tab = open_workshop()
  tab.resize(360, 700)
  tab.click(each("Hint", "Finish it"))
  wait(500ms)
  expect tab.bounding_box(css(".mat")).y >= 0.0
}
