import test_tabs { BrowserTab, css, wait }
import ./player { advice, kick_pattern, open_workshop, paces }

with test_tabs

fn wobble(tab: BrowserTab) -> Int {
  tab.texts(css(".wobble"))[0].replace("%", "").to_int() else panic("the wobble isn't a number")
}

test "a football rolls smoothly into the goal, and can be kicked again" {
  set_time_limit(120s)
  tab = open_workshop()
  kick_pattern(tab, "Football")
  expect advice(tab) == "Goal! Nobody is going home before dark."
  expect 23.0 < paces(tab) < 26.0 and wobble(tab) < 5

  // It sets off at five paces a second, and has hardly slowed a second later.
  tab.click("Kick again")
  wait(1s)
  expect 4.0 < paces(tab) < 5.3 and advice(tab) == "There it goes…"
}

test "a samosa tumbles, and stops short" {
  tab = open_workshop()
  kick_pattern(tab, "Samosa")
  expect advice(tab).contains("short of the goal")
  expect paces(tab) < 10.0 and wobble(tab) > 30
}
