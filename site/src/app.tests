import test_tabs { css, wait }
import ./player { advice, click_each, open_workshop, sum }

with test_tabs

test "README.md's first ball goes as it says" {
  set_time_limit(120s)
  tab = open_workshop()
  click_each(tab, ["New ball", "Samosa", "Stitch", "Stitch"])
  expect sum(tab) == "5 2 3 6"
  click_each(tab, ["Turn left", "Pinch", "Stitch"])
  expect sum(tab) == "4 6 4 2" and advice(tab).starts_with("It’s a ball!")
  player.pump_up(tab)
  expect tab.texts(css(".roundness, .title")) == ["71%", "A handsome potato"]
  expect tab.count(css(".earned")) == 2
  click_each(tab, ["Take it to the street", "Kick"])
  wait(12s)
  expect advice(tab) == "It wobbled to a stop short of the goal. A rounder ball rolls farther."
}

test "the sound stays off once it's turned off" {
  tab = open_workshop()
  expect tab.attribute("Sound", "aria-pressed") == "true"
  tab.click("Sound")
  tab.reload()
  expect tab.attribute("Sound", "aria-pressed") == "false"
}

test "on a phone the page fits, and a finger aims with one tap and stitches with a second" {
  tab = open_workshop(size: (390, 800), has_touch: true, frame_rate: 60)
  wait(2s)
  expect not tab.overflows_horizontally(css("html"))

  (x, y) = player.on_mat(tab, 0.7, 0.0)
  for is_sewn in [false, true] {
    tab.finger_down(css(".mat"), x, y)
    tab.finger_up()
    wait(500ms)
    expect (sum(tab) != "18 7 5 16") == is_sewn
  }
}

test "nothing breaks under random clicks and reloads" {
  set_time_limit(120s)
  open_workshop().run_random_steps(80)
}

test "a ball can be sewn and pumped while the page is saying that it can't save" {
  tab = open_workshop()
  tab.set_storage_full(true)
  player.sew_pattern(tab, "Samosa")
  expect tab.has_text(test_tabs.role(:alert), "couldn't be saved")
  player.pump_up(tab)
  expect tab.texts(css(".roundness")) == ["71%"]
}

test "a notice covers nothing that the player needs, on any screen" {
  (width, height) = each((1280, 800), (800, 600), (390, 800))
  tab = open_workshop()
  tab.resize(width, height)
  tab.set_storage_full(true)
  tab.press("s")
  notice = tab.bounding_box(test_tabs.role(:alert))
  for box in tab.bounding_boxes(css("header button, main button, .advice, .mat")) {
    expect not notice.overlaps(box)
  }
}
