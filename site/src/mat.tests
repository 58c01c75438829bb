import json
import test_tabs { BrowserTab, css, wait }
import ./player { advice, click_mat, color_on_mat, open_three_squares, open_workshop, sum }
import ./samples
import ./work { Work }

with test_tabs

// Looks near the middle of the mat for the amber of a corner that can be pinched.
fn amber_tag(tab: BrowserTab) -> (F64, F64)? {
  for across in -4..=4 {
    for down in -4..=4 {
      (x, y) = (F64(across) * 0.04, F64(down) * 0.04)
      color = color_on_mat(tab, x, y)
      if (color.r, color.g, color.b) == (255, 194, 71) { return (x, y) }
    }
  }

  none
}

test "clicking the amber tag between three squares pinches it shut" {
  tab = open_three_squares()

  // A hexagon doesn't fit, so its outline is red, and only the tag is amber.
  tab.click("Hexagon")
  wait(3s)
  (x, y) = amber_tag(tab) else panic("there's no amber tag")
  click_mat(tab, x, y)
  expect sum(tab) == "7 3 3 7" and tab.texts(css(".curl")) == ["90° of 720°"]
}

test "a click on the bare mat sews nothing" {
  tab = open_workshop()
  wait(2s)
  click_mat(tab, -0.95, -0.95)
  expect sum(tab) == "18 7 5 16"
}

test "a doughnut is closed, but can't be pumped or finished" {
  shell = samples.doughnut()
  saved = Work { poses: drape.grown(shell, []).poses, shell, pattern: none }.saved()
  tab = open_workshop()
  tab.store(:local, "bench", json.encode(saved))
  tab.reload()
  wait(1s)
  expect sum(tab) == "9 18 9 0" and tab.count(css(".met")) == 2
  expect advice(tab).contains("doughnut") and not tab.is_visible("Pump it up")
  tab.click("Finish it")
  expect tab.has_text(css(".toast"), "can’t see how")
}
