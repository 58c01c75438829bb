// How a ball hangs on the bench once it has closed.
import json
import test_tabs { BrowserTab, css, wait }
import ./player { click_each, open_workshop, pump_up, sum }
import ./samples { facing_in }
import ./work { SavedWork }

with test_tabs

fn expect_right_side_out(tab: BrowserTab) {
  saved = json.decode<SavedWork>(tab.stored(:local, "bench") else panic("nothing is saved"))
  expect facing_in(saved.poses) == 0

  // The outside is mustard, which has much less blue in it than the suede inside.
  for across in [-0.15, 0.0, 0.15] {
    color = player.color_on_mat(tab, across, 0.1)
    expect color.a == 255 and color.r > 3 * color.b
  }
}

test "a samosa that closes inside out soon hangs right side out, and stays so" {
  set_time_limit(120s)
  tab = open_workshop()
  click_each(tab, ["New ball", "Samosa", "Stitch", "Stitch", "Turn right", "Stitch", "Finish it"])
  expect test_tabs.becomes_true(5s, () => sum(tab) == "4 6 4 2")
  wait(3s)
  expect_right_side_out(tab)
  tab.reload()
  wait(1s)
  expect_right_side_out(tab)
  pump_up(tab)
  expect tab.texts(css(".roundness")) == ["71%"]
}
