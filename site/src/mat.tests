import math
import test_tabs { BrowserTab, TestColor, css, wait }
import vectors { vec2, vec3 }
import ./camera { Camera }
import ./drape
import ./patterns { Pattern }
import ./player { advice, click_mat, color_on_mat, open_three_squares, open_workshop, sum }
import ./samples
import ./work { Work }

with test_tabs

// Looks near the middle of the mat for the amber of a corner that can be pinched.
fn amber_tag(tab: BrowserTab) -> (F64, F64)? {
  for across in -4..=4 {
    for down in -4..=4 {
      (x, y) = (F64(across) * 0.04, F64(down) * 0.04)
      color = color_on_mat(tab, x, y)
      if (color.r, color.g, color.b) == (255, 194, 71) { return (x, y) }
    }
  }

  none
}

test "clicking the amber tag between three squares pinches it shut" {
  tab = open_three_squares()

  // A hexagon doesn't fit, so its outline is red, and only the tag is amber.
  tab.click("Hexagon")
  wait(3s)
  (x, y) = amber_tag(tab) else panic("there's no amber tag")
  click_mat(tab, x, y)
  expect sum(tab) == "7 3 3 7" and tab.texts(css(".curl")) == ["90° of 720°"]
}

test "a click on the bare mat sews nothing" {
  tab = open_workshop()
  wait(2s)
  click_mat(tab, -0.95, -0.95)
  expect sum(tab) == "18 7 5 16"
}

test "a doughnut is closed, but can't be pumped, or finished without a cut" {
  tab = open_workshop(bench: samples.grown_work(samples.doughnut()))
  wait(1s)
  expect sum(tab) == "9 18 9 0" and tab.count(css(".met")) == 2
  expect advice(tab).contains("doughnut") and not tab.is_visible("Pump it up")
  expect player.plan(tab) == "He would cut 3 and add none."
}

// The mat's color at each of these corners, just clear of a tag's digits and of a panel's outline.
fn colors_at(tab: BrowserTab, tips: [geometry.V3], eye: Camera) -> List<TestColor> {
  box = tab.bounding_box(css(".mat"))
  tips.map(tip => {
    at = eye.project(tip, vec2(box.width, box.height))
    tab.color_at(css(".mat"), at.x, at.y + if at.y < box.height / 2.0 { -10.0 } else { 10.0 })
  })
}

test "a panel under the scissors shows its tags from behind the cube, but fainter" {
  set_time_limit(120s)
  tab = open_workshop()
  var eye = Camera { turn: geometry.spun(geometry.no_turn, vec3(-0.25, -0.3, 0.0)) }
  for _ in 0..10 { eye.drag(40.0, 0.0) }

  // The first panel will face straight away once the cube has been rolled that far.
  shell = Pattern.dice.finished()
  about_face = geometry.spun(geometry.no_turn, vec3(0.0, math.pi, 0.0))
  away = Pose { turn: eye.turn.inverse().times(about_face), at: geometry.origin }
  hung = drape.Drape(shell, geometry.moved_onto(drape.wrapped(shell).poses, [away]))
  player.store_bench(tab, Work { poses: hung.poses, shell, pattern: none })
  for _ in 0..10 { tab.press("shift+right") }
  wait(3s)
  tips = hung.points(shell)
  eye = eye.framing(tips, 0.4)
  expect colors_at(tab, tips[..4], eye).all(leather => leather.r > 150)

  tab.click("Scissors")
  wait(300ms)
  near_tips = tips.filter(tip => eye.turn.rotate(tip - eye.focus).z > 0.0)
  expect colors_at(tab, near_tips, eye).all(tag => tag.r < 80 and tag.g < 50)
  expect colors_at(tab, tips[..4], eye).all(tag => 80 < tag.r < 120 and 60 < tag.g < 110)
}
