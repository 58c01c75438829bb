import json
import test_tabs { BrowserTab, css, wait }
import vectors { vec2, vec3 }
import ./camera { Camera }
import ./drape
import ./patterns { Pattern }
import ./player { advice, click_mat, color_on_mat, open_three_squares, open_workshop, sum }
import ./samples
import ./work { Work }

with test_tabs

// Looks near the middle of the mat for the amber of a corner that can be pinched.
fn amber_tag(tab: BrowserTab) -> (F64, F64)? {
  for across in -4..=4 {
    for down in -4..=4 {
      (x, y) = (F64(across) * 0.04, F64(down) * 0.04)
      color = color_on_mat(tab, x, y)
      if (color.r, color.g, color.b) == (255, 194, 71) { return (x, y) }
    }
  }

  none
}

test "clicking the amber tag between three squares pinches it shut" {
  tab = open_three_squares()

  // A hexagon doesn't fit, so its outline is red, and only the tag is amber.
  tab.click("Hexagon")
  wait(3s)
  (x, y) = amber_tag(tab) else panic("there's no amber tag")
  click_mat(tab, x, y)
  expect sum(tab) == "7 3 3 7" and tab.texts(css(".curl")) == ["90° of 720°"]
}

test "a click on the bare mat sews nothing" {
  tab = open_workshop()
  wait(2s)
  click_mat(tab, -0.95, -0.95)
  expect sum(tab) == "18 7 5 16"
}

test "a doughnut is closed, but can't be pumped or finished" {
  shell = samples.doughnut()
  saved = Work { poses: drape.grown(shell, []).poses, shell, pattern: none }.saved()
  tab = open_workshop()
  tab.store(:local, "bench", json.encode(saved))
  tab.reload()
  wait(1s)
  expect sum(tab) == "9 18 9 0" and tab.count(css(".met")) == 2
  expect advice(tab).contains("doughnut") and not tab.is_visible("Pump it up")
  tab.click("Finish it")
  expect tab.has_text(css(".toast"), "can’t see how")
}

// How red the mat is at each corner of a panel, just clear of the digits and of the panel's
// outline.
fn reds_at_corners(tab: BrowserTab, tips: [geometry.V3], eye: Camera) -> List<Int> {
  box = tab.bounding_box(css(".mat"))
  tips.map(point => {
    at = eye.project(point, vec2(box.width, box.height))
    tab.color_at(css(".mat"), at.x, at.y + if at.y < box.height / 2.0 { -10.0 } else { 10.0 }).r
  })
}

test "a panel under the scissors shows its tags from behind the cube, but fainter" {
  set_time_limit(120s)
  shell = Pattern.dice.finished()
  upright = Pose { turn: geometry.no_turn, at: geometry.origin }
  hung = drape.Drape(shell, geometry.moved_onto(drape.wrapped(shell).poses, [upright]))
  tab = open_workshop()
  tab.store(:local, "bench", json.encode(Work { poses: hung.poses, shell, pattern: none }.saved()))
  var eye = Camera { turn: geometry.spun(geometry.no_turn, vec3(-0.25, -0.3, 0.0)) }
  tab.press("shift+down")
  eye.drag(0.0, 40.0)
  for _ in 0..11 {
    tab.press("shift+right")
    eye.drag(40.0, 0.0)
  }

  wait(3s)
  tips = hung.points(shell)
  eye = eye.framing(tips, 0.4)
  expect eye.turn.rotate(hung.normal(0)).z < -0.99
  bare = reds_at_corners(tab, tips[..4], eye)
  tab.click("Scissors")
  wait(300ms)
  for i, red in reds_at_corners(tab, tips[..4], eye) {
    // A tag that's in full view hides 82% of the leather.
    share_hidden = F64(bare[i] - red) / F64(bare[i] - 43)
    expect 0.3 < share_hidden < 0.7
  }
}
