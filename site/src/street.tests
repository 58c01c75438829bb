import test_tabs { BrowserTab, css, wait }
import ./player { advice, kick_pattern, open_workshop, paces }

with test_tabs

fn wobble(tab: BrowserTab) -> Int {
  tab.texts(css(".wobble"))[0].replace("%", "").to_int() else panic("the wobble isn't a number")
}

test "a football rolls smoothly into the goal, and can be kicked again" {
  set_time_limit(120s)
  tab = open_workshop()
  kick_pattern(tab, "Football")
  expect advice(tab) == "Goal! Nobody is going home before dark."
  expect 23.0 < paces(tab) < 26.0 and wobble(tab) < 5

  // It sets off at five paces a second, and has hardly slowed a second later.
  tab.click("Kick again")
  wait(1s)
  expect 4.0 < paces(tab) < 5.3 and advice(tab) == "There it goes…"
}

test "a samosa tumbles, and stops short" {
  tab = open_workshop()
  kick_pattern(tab, "Samosa")
  expect advice(tab).contains("short of the goal")
  expect paces(tab) < 10.0 and wobble(tab) > 30
}

// Whether the yellow trail is to be seen, a little way behind the ball.
fn shows_trail(tab: BrowserTab) -> Bool {
  box = tab.bounding_box(css("canvas"))
  column = List.filled_by(
    24,
    i => tab.color_at(css("canvas"), box.width * 0.2, box.height * 0.725 + F64(i)),
  )
  column.any(color => color.r > 220 and color.b < 130)
}

test "the ball is drawn leaving a trail as it rolls" {
  set_time_limit(120s)
  tab = open_workshop()
  player.sew_pattern(tab, "Football")
  player.pump_up(tab)
  tab.click("Take it to the street")
  wait(1s)
  expect not shows_trail(tab) and advice(tab) == "The goal is between the cones, 15 paces away."
  tab.click("Kick")
  wait(1s)
  expect shows_trail(tab)
}

// Whether there's brick-red leather on the road, where the picture keeps the ball's middle.
fn shows_red_ball(tab: BrowserTab) -> Bool {
  box = tab.bounding_box(css("canvas"))
  column = List.filled_by(
    40,
    i => tab.color_at(css("canvas"), box.width * 0.445, box.height * (0.7 + F64(i) / 160.0)),
  )
  column.any(color => color.r > 2 * color.g)
}

test "a long, thin ball tumbles, and stops short of the goal in the picture" {
  set_time_limit(480s)
  (pairs, counts, roundness) = each((44, "48 93 47 2", "7%"), (113, "117 231 116 2", "1%"))
  tab = open_workshop()
  player.click_each(tab, ["New ball", "Begin with a triangle", "Square"])
  for _ in 0..pairs {
    for key in ["s", "right"] { tab.press(key) }
    wait(500ms)
  }

  tab.click("Finish it")
  expect test_tabs.becomes_true(10s, () => player.sum(tab) == counts)
  player.pump_up(tab)
  expect tab.texts(css(".roundness")) == [roundness]
  tab.click("Take it to the street")
  for label in ["Kick", "Kick again", "Kick again", "Kick again", "Kick again"] {
    tab.click(label)
    expect test_tabs.becomes_true(21s, () => advice(tab) != "There it goes…")
    expect advice(tab).contains("short of the goal") and paces(tab).abs() < 15.0
    expect shows_red_ball(tab)
  }
}
