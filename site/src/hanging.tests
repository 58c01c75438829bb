// How a ball hangs on the bench once it has closed.
import test_tabs { BrowserTab, css, wait }
import ./patterns { Pattern }
import ./player { click_each, open_workshop, pump_up, sum }
import ./samples { facing_in }

with test_tabs

fn expect_right_side_out(tab: BrowserTab) {
  expect facing_in(player.saved_bench(tab).poses) == 0

  // The outside is mustard, which has less blue in it than the suede inside. A seam may cross here.
  colors = List.filled_by(7, i => player.color_on_mat(tab, -0.18 + 0.06 * F64(i), 0.1))
  expect colors.count(color => color.a == 255 and color.r > 3 * color.b) >= 5
}

test "a samosa that closes inside out soon hangs right side out, and stays so" {
  set_time_limit(120s)
  tab = open_workshop()
  click_each(tab, ["New ball", "Samosa", "Stitch", "Stitch", "Turn right", "Stitch"])
  before = sum(tab)
  tab.click("Finish it")
  expect test_tabs.becomes_true(5s, () => sum(tab) == "4 6 4 2")
  wait(3s)
  expect_right_side_out(tab)
  tab.click("Undo")
  expect sum(tab) == before
  tab.click("Redo")
  tab.reload()
  wait(1s)
  expect_right_side_out(tab)
  pump_up(tab)
  expect tab.texts(css(".roundness")) == ["71%"]
}

test "a samosa that was saved inside out hangs right side out when the page opens" {
  set_time_limit(120s)
  work = samples.wrapped_work(Pattern.samosa.finished())
  tab = open_workshop(bench: samples.turned_inside_out(work))
  wait(3s)
  expect_right_side_out(tab)
  expect tab.is_disabled("Undo")
}
