import test_tabs { css, wait }
import ./player { click_each, open_workshop, sum }

with test_tabs

test "looking at a tab that was left in the background doesn't undo another tab's work" {
  set_time_limit(120s)
  idle = open_workshop()
  idle.hide()
  busy = open_workshop()
  click_each(busy, ["New ball", "Lantern", "Stitch", "Stitch"])
  busy.close()
  idle.show()
  wait(8s)
  expect sum(open_workshop()) == "11 3 3 11"
}

type Meddling = nothing | hiding | reloading | waiting

test "work that's shared out between two tabs comes to the same as in one" {
  set_time_limit(120s)
  meddling = each(Meddling.all)
  (first, second) = (open_workshop(), open_workshop())
  alone = test_tabs.open_tab("/", browser: "another")
  alone.set_frame_rate(10)
  steps: List<List<Text>> = [
    ["New ball", "Dice"],
    ["Hint", "Stitch"],
    ["Hint", "Stitch"],
    ["Hint", "Pinch"],
    ["Scissors", "Cut out"],
  ]
  for turn, labels in steps {
    (busy, idle) = if turn % 2 == 0 { (first, second) } else { (second, first) }
    if meddling == :hiding { idle.hide() }
    for label in labels {
      alone.click(label)
      busy.click(label)
    }

    match meddling {
      :nothing => {}
      :hiding => idle.show()
      :reloading => idle.reload()
      :waiting => wait(2s)
    }

    expect sum(busy) == sum(alone) and sum(idle) == sum(alone)
  }

  expect sum(open_workshop()) == "6 1 2 7"
}
