import test_tabs { css, wait }
import ./player { open_workshop, sum }

with test_tabs

test "the sound stays off once it's turned off" {
  tab = open_workshop()
  expect tab.attribute("Sound", "aria-pressed") == "true"
  tab.click("Sound")
  tab.reload()
  expect tab.attribute("Sound", "aria-pressed") == "false"
}
