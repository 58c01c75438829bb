import test_tabs { css, wait }
import ./player { click_each, open_workshop, sum }

with test_tabs

test "looking at a tab that was left in the background doesn't undo another tab's work" {
  set_time_limit(120s)
  idle = open_workshop()
  idle.hide()
  busy = open_workshop()
  click_each(busy, ["New ball", "Lantern", "Stitch", "Stitch"])
  busy.close()
  idle.show()
  wait(8s)
  expect sum(open_workshop()) == "11 3 3 11"
}
