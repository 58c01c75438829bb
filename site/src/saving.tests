// What a reload finds on the bench, and how tabs follow each other.
import test_tabs { css, wait }
import ./player { click_each, open_three_squares, open_workshop, sum }

with test_tabs

test "the shell and its pattern outlast a reload" {
  tab = open_workshop()
  click_each(tab, ["New ball", "Lantern", "Stitch"])
  tab.reload()
  expect sum(tab) == "8 1 2 9" and tab.texts(css(".pattern")) == ["Lantern"]
  tab.click("Stitch")
  expect sum(tab) == "11 3 3 11"
}

test "a seam made by the needle outlasts a reload, and so does a cut" {
  tab = open_three_squares()
  click_each(tab, ["Needle", "Thread", "Turn left", "Turn left", "Turn left", "Stitch"])
  tab.reload()
  expect sum(tab) == "7 3 3 7"
  click_each(tab, ["Scissors", "Cut out"])
  tab.reload()
  expect sum(tab) == "6 1 2 7"
}

test "the page starts afresh from a damaged save" {
  tab = open_workshop()
  tab.click("Stitch")
  tab.store(:local, "bench", each("nonsense", `{"seams":[{"first":3,"second":99}]}`))
  tab.reload()
  expect sum(tab) == "18 7 5 16"
}

test "a save that the rules refuse is set aside before the page starts afresh" {
  damaged = each("nonsense", `{"scraps":[{"shape":"square"}],"seams":[{"first":3,"second":99}]}`)
  tab = open_workshop()
  tab.store(:local, "bench", damaged)
  tab.reload()
  tab.click("Stitch")
  expect tab.stored(:local, "bench.unread") == damaged
}

test "looking at a tab that was left in the background doesn't undo another tab's work" {
  set_time_limit(120s)
  idle = open_workshop()
  idle.hide()
  busy = open_workshop()
  click_each(busy, ["New ball", "Lantern", "Stitch", "Stitch"])
  busy.close()
  idle.show()
  wait(8s)
  expect sum(open_workshop()) == "11 3 3 11"
}

type Meddling = nothing | hiding | reloading | waiting

test "work that's shared out between two tabs comes to the same as in one" {
  set_time_limit(120s)
  meddling = each(Meddling.all)
  (first, second) = (open_workshop(), open_workshop())
  alone = open_workshop(browser: "another")
  steps: List<List<Text>> = [
    ["New ball", "Dice"],
    ["Hint", "Stitch"],
    ["Hint", "Stitch"],
    ["Hint", "Pinch"],
    ["Scissors", "Cut out"],
  ]
  for turn, labels in steps {
    (busy, idle) = if turn % 2 == 0 { (first, second) } else { (second, first) }
    if meddling == :hiding { idle.hide() }
    for label in labels {
      alone.click(label)
      busy.click(label)
    }

    match meddling {
      :nothing => {}
      :hiding => idle.show()
      :reloading => idle.reload()
      :waiting => wait(2s)
    }

    expect sum(busy) == sum(alone) and sum(idle) == sum(alone)
  }

  expect sum(open_workshop()) == "6 1 2 7"
}

test "Undo takes back another tab's stitch by itself, and Redo restores it" {
  (first, second) = (open_workshop(), open_workshop())
  click_each(first, ["New ball", "Lantern"])
  second.click("Stitch")
  first.click("Undo")
  expect sum(second) == "4 0 1 5"
  first.click("Redo")
  expect sum(second) == "8 1 2 9"
}

test "a tab that never heard of another's work doesn't save over it as its leather settles" {
  set_time_limit(120s)
  tab = open_workshop()
  click_each(tab, ["New ball", "Lantern", "Stitch"])
  later = tab.stored(:local, "bench")
  tab.click("Undo")
  tab.hide()
  tab.store(:local, "bench", later, is_heard: false)
  tab.show()
  wait(6s)
  expect tab.stored(:local, "bench") == later
}

test "a stitch that can't be saved stays on the bench, and is saved with the next" {
  set_time_limit(120s)
  tab = open_workshop()
  click_each(tab, ["New ball", "Lantern"])
  tab.set_storage_full(true)
  tab.press("s")
  wait(6s)
  tab.hide()
  tab.show()
  expect sum(tab) == "8 1 2 9"
  tab.set_storage_full(false)
  tab.press("s")
  tab.reload()
  expect sum(tab) == "11 3 3 11"
}

test "the leather is saved again once it has settled" {
  set_time_limit(120s)
  tab = open_workshop()
  click_each(tab, ["New ball", "Dice", "Stitch", "Stitch", "Turn left", "Pinch"])
  just_sewn = tab.stored(:local, "bench")
  wait(6s)
  expect tab.stored(:local, "bench") != just_sewn
  expect sum(open_workshop()) == "7 3 3 7"
}
