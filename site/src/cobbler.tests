import test_tabs { css, wait }
import ./leather { Scrap }
import ./player { click_each, counts, crosses, open_workshop, sum, unfinished }
import ./samples { grown_work }

with test_tabs

test "following the hints makes the pattern's ball" {
  tab = open_workshop()
  click_each(tab, ["New ball", "Dice"])
  while tab.is_visible("Hint") {
    tab.click("Hint")
    tab.click(if tab.is_visible("Pinch") { "Pinch" } else { "Stitch" })
  }

  expect sum(tab) == "8 12 6 2"
}

test "the cobbler finishes the football, and one Undo takes back all that he did" {
  tab = open_workshop()
  tab.click("Finish it")
  wait(10s)
  expect sum(tab) == "60 90 32 2"
  tab.click("Undo")
  expect sum(tab) == "18 7 5 16" and tab.is_disabled("Undo")
}

test "the cobbler stops when he's told to, or when the player takes over" {
  tab = open_workshop()
  tab.click("Finish it")
  wait(1s)
  tab.click(each("Stop", "Undo"))
  left_at = sum(tab)
  wait(2s)
  expect sum(tab) == left_at and tab.is_visible("Finish it")
}

test "a hint survives the mouse crossing the mat on its way to the button" {
  tab = player.open_three_squares()
  tab.click("Hint")
  wait(2s)
  hinted = player.advice(tab)
  player.point(tab, 0.3, 0.3)
  expect player.advice(tab) != hinted
  tab.hover("Turn left")
  expect player.advice(tab) == hinted
}

test "on a phone, asking the cobbler brings the mat back into view" {
  tab = open_workshop()
  tab.resize(360, 700)
  tab.click(each("Hint", "Finish it"))
  wait(500ms)
  expect tab.bounding_box(css(".mat")).y >= 0.0
}

test "his plan for a dice follows every change, and he finishes it without asking" {
  tab = open_workshop()
  click_each(tab, ["New ball", "Dice"])
  expect player.plan(tab) == "He would cut none and add 5."
  tab.click("Stitch")
  expect counts(tab) == (0, 4)
  tab.click("Finish it")
  expect not tab.is_visible("Go ahead") and crosses(tab) == 0
  wait(3s)
  expect sum(tab) == "8 12 6 2"
  click_each(tab, ["Scissors", "Cut out"])
  expect counts(tab) == (0, 1)
  tab.click("Shelf")
  expect tab.has_text(css("dialog"), "nothing here yet")
}

test "dyes make no difference to his plan, and he goes back along it with Undo" {
  set_time_limit(120s)
  tab = open_workshop()
  click_each(tab, ["New ball", "Dice", "Hint", "Stitch", "Hint", "Stitch"])
  expect player.plan(tab) == "He would cut none and add 3."
  click_each(tab, ["Brush", "Sky", "Dye it"])
  expect player.plan(tab) == "He would cut none and add 3."
  click_each(tab, ["Undo", "Undo"])
  expect sum(tab) == "6 1 2 7" and counts(tab) == (0, 4)
  tab.click("Finish it")
  wait(3s)
  expect sum(tab) == "8 12 6 2"
}

test "he says when he's thinking, and what he's asked meanwhile is done unless the shell changes" {
  is_changed = each(false, true)
  tab = player.open_three_squares()
  expect tab.texts(css(".plan")) == ["He’s thinking…"]
  tab.click("Finish it")
  if is_changed { click_each(tab, ["Turn left", "Pinch"]) }
  wait(10s)
  expect if is_changed { sum(tab) == "7 3 3 7" } else { tab.is_visible("Pump it up") }
}

test "following the hints makes a ball of a doughnut, and his counts only go down" {
  set_time_limit(120s)
  tab = open_workshop(bench: grown_work(samples.doughnut()))
  var said = counts(tab)
  expect sum(tab) == "9 18 9 0" and 1 <= said.0 <= 6 and crosses(tab) == 0
  while tab.is_visible("Hint") {
    now = counts(tab)
    expect now.0 <= said.0 and now.1 <= said.1
    said = now
    tab.click("Hint")
    expect crosses(tab) == said.0 and tab.is_visible("Cut out") == (said.0 > 0)
    tab.press("s")
    expect crosses(tab) == max(said.0 - 1, 0)
  }

  expect sum(tab).ends_with(" 2") and tab.is_visible("Pump it up") and unfinished(tab).is_empty()
}

test "a hint's crosses are wiped by any change but his next cut" {
  tab = open_workshop(bench: grown_work(samples.doughnut()))
  _ = counts(tab)
  tab.press("h")
  expect crosses(tab) == 3
  keys: List<Text> = each(["b", "s"], ["left", "s"], ["s", "ctrl+z"])
  for key in keys { tab.press(key) }
  wait(1s)
  expect crosses(tab) == 0
}

// Pentagons on every edge that has room, with none of the seams that a move would then force. Only
// a forged save can hold that, and whichever panel is cut, a gap is left that can't be closed.
fn uncuttable() -> Shell {
  var shell = Shell(Scrap { shape: :pentagon })
  for edge in 0..30 {
    shell.attach(edge, Scrap { shape: :pentagon }) catch _ { continue }
  }

  shell
}

test "he says when he has no plan, thinks again if he's asked, and has one for the next shell" {
  set_time_limit(120s)
  no_answer = "He hasn’t got back to you. Ask him again."
  tab = open_workshop(bench: grown_work(uncuttable()))
  expect player.plan(tab) == no_answer and tab.count(css(".offer")) == 0
  tab.click(each("Hint", "Finish it"))
  expect tab.texts(css(".plan")) == ["He’s thinking…"]
  expect player.plan(tab) == no_answer
  click_each(tab, ["New ball", "Dice"])
  expect counts(tab) == (0, 5)
}
