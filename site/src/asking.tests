// The cobbler's offers, and what becomes of the shell that he cuts.
import json
import test_tabs { BrowserTab, becomes_true, css, wait }
import ./drape
import ./player { click_each, counts, crosses, open_with, open_workshop, sum, unfinished }
import ./samples
import ./work { SavedWork, Work }

with test_tabs

fn panels(tab: BrowserTab) -> Int {
  tab.texts(css(".sum b"))[2].to_int() else panic("the count isn't a number")
}

fn wait_for_ball(tab: BrowserTab) { expect becomes_true(90s, () => tab.is_visible("Pump it up")) }

// A doughnut, and his offer to cut three of its squares out.
fn open_offer() -> BrowserTab {
  tab = open_with(samples.doughnut())
  expect counts(tab) == (3, 0)
  tab.click("Finish it")
  expect tab.is_visible("Go ahead") and crosses(tab) == 3
  tab
}

test "a sheet that has emptied the bag is only cut once he's told to, and Undo brings it back" {
  set_time_limit(480s)
  tab = open_workshop()
  tab.set_frame_rate(1)
  click_each(tab, ["New ball", "Begin with a hexagon"])
  for _ in 0..119 { tab.press("s") }
  expect sum(tab) == "279 322 120 77" and tab.has_text(css(".open-edges"), "aren’t seams yet")
  (cuts, additions) = counts(tab)
  expect cuts > 0

  tab.click("Finish it")
  wait(2s)
  expect crosses(tab) == cuts and sum(tab) == "279 322 120 77"
  tab.click("Leave it")
  expect crosses(tab) == 0 and not tab.is_visible("Go ahead")
  expect sum(tab) == "279 322 120 77" and unfinished(tab).is_empty()

  click_each(tab, ["Finish it", "Go ahead"])
  wait_for_ball(tab)
  left = 120 - cuts + additions
  expect panels(tab) == left and sum(tab).ends_with(" 2") and unfinished(tab) == ["120 panels"]
  ball = sum(tab)
  tab.click("Undo")
  expect sum(tab) == "279 322 120 77" and unfinished(tab) == ["{left} panels"]
  player.pick_unfinished(tab, 0)
  expect sum(tab) == ball
}

// How many places are chalk white, along a line across the doughnut's upper panels.
fn chalk_on(tab: BrowserTab) -> Int {
  List
    .filled_by(60, i => player.color_on_mat(tab, -0.6 + 0.02 * F64(i), -0.22))
    .count(color => (color.r, color.g, color.b) == (255, 255, 255))
}

test "the crosses are drawn on the leather, and wiped by Leave it" {
  set_time_limit(120s)
  tab = open_offer()
  wait(5s)
  expect chalk_on(tab) > 0
  tab.click("Leave it")
  wait(1s)
  expect chalk_on(tab) == 0
}

type Change = dye | cut_and_undo | other_tab | new_ball | reload

test "any change to the shell withdraws the offer, and a reload forgets it" {
  set_time_limit(120s)
  tab = open_offer()
  match each(Change.all) {
    :dye => click_each(tab, ["Brush", "Dye it"])
    :cut_and_undo => click_each(tab, ["Scissors", "Cut out", "Undo"])
    :other_tab => click_each(open_workshop(), ["Scissors", "Cut out", "Undo"])
    :new_ball => click_each(tab, ["New ball", "Dice", "Undo"])
    :reload => tab.reload()
  }

  wait(1s)
  expect crosses(tab) == 0 and not tab.is_visible("Go ahead")
}

test "making his next cut by hand withdraws the offer too, but leaves the hint's crosses" {
  tab = open_offer()
  click_each(tab, ["Hint", "Cut out"])
  expect crosses(tab) == 2 and not tab.is_visible("Go ahead") and unfinished(tab).is_empty()
}

test "Go ahead in a tab that missed another's change cuts nothing" {
  tab = open_offer()
  saved = json.decode<SavedWork>(tab.stored(:local, "bench") else panic("nothing is saved"))
  var dyed = copy saved
  dyed.scraps[0].dye = :sky
  tab.store(:local, "bench", json.encode(dyed), is_heard: false)
  tab.click("Go ahead")
  wait(3s)
  expect sum(tab) == "9 18 9 0" and not tab.is_visible("Go ahead") and unfinished(tab).is_empty()
}

test "Stop, or a move in either tab, leaves the work where he has got to" {
  set_time_limit(120s)
  (tab, other) = (open_offer(), open_workshop())
  tab.click("Go ahead")
  expect panels(tab) == 8 and crosses(tab) == 2
  match each(0..3) {
    0 => tab.click("Stop")
    1 => click_each(tab, ["Brush", "Dye it"])
    else => click_each(other, ["Brush", "Dye it"])
  }

  wait(3s)
  expect panels(tab) == 8 and panels(other) == 8 and crosses(tab) == 0
  expect not tab.is_visible("Stop") and counts(tab) == (2, 0) and unfinished(tab) == ["9 panels"]
}

test "his cutting takes nothing off the shelf, even a shell that he passes through" {
  set_time_limit(120s)
  tab = open_offer()
  click_each(tab, ["Hint", "Cut out", "New ball", "Dice"])
  shell = samples.doughnut()
  work = Work { poses: drape.grown(shell, []).poses, shell, pattern: none, id: 2 }
  tab.store(:local, "bench", json.encode(work.saved()))
  expect counts(tab) == (3, 0) and unfinished(tab) == ["8 panels"]
  click_each(tab, ["Finish it", "Go ahead"])
  wait_for_ball(tab)
  expect unfinished(tab) == ["9 panels", "8 panels"]
}

test "if the browser won't save the shelf, a reload finds the shell uncut" {
  set_time_limit(120s)
  tab = open_offer()
  tab.set_storage_full(true)
  tab.click("Go ahead")
  tab.set_storage_full(false)
  relents = each(false, true)
  if relents { wait(1s) }
  tab.reload()
  expect if relents { unfinished(tab) == ["9 panels"] } else { sum(tab) == "9 18 9 0" }
}

test "an offer can be answered from the keyboard, and a second Enter doesn't say yes" {
  tab = open_with(samples.doughnut())
  _ = counts(tab)
  tab.press_in("Finish it", "enter")
  tab.press("enter")
  expect sum(tab) == "9 18 9 0" and crosses(tab) == 3
  tab.press("escape")
  expect crosses(tab) == 0

  tab.press_in("Finish it", "enter")
  for key in ["tab", "enter"] { tab.press(key) }
  expect panels(tab) == 8 and tab.is_focused("Stop")
}

test "a phone shows the offer together with the mat" {
  tab = open_with(samples.doughnut())
  tab.resize(360, 700)
  _ = counts(tab)
  tab.click("Finish it")
  wait(1s)
  (mat, offer) = (tab.bounding_box(css(".mat")), tab.bounding_box(css(".offer")))
  expect mat.y >= 0.0 and mat.height >= 250.0 and not mat.overlaps(offer)
  expect offer.y + offer.height <= 700.0 and not tab.overflows_horizontally(css("html"))
}
