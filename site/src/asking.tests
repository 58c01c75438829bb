// The cobbler's offers, and what becomes of the shell that he cuts.
import json
import test_tabs { BrowserTab, becomes_true, css, wait }
import ./player {
  click_each, counts, crosses, open_workshop, panels, pump_up, saved_bench, sew_bump, sum,
  unfinished,
}
import ./samples { grown_work }

with test_tabs

fn wait_for_ball(tab: BrowserTab) { expect becomes_true(90s, () => tab.is_visible("Pump it up")) }

// A doughnut, and his offer to cut three of its squares out.
fn open_offer() -> BrowserTab {
  tab = open_workshop(bench: grown_work(samples.doughnut()))
  expect counts(tab) == (3, 0)
  tab.click("Finish it")
  expect tab.is_visible("Go ahead") and crosses(tab) == 3
  tab
}

test "a sheet that has emptied the bag is only cut once he's told to, and Undo brings it back" {
  set_time_limit(480s)
  tab = open_workshop(frame_rate: 1)
  click_each(tab, ["New ball", "Begin with a hexagon"])
  for _ in 0..119 { tab.press("s") }
  expect sum(tab) == "279 322 120 77" and tab.has_text(css(".open-edges"), "aren’t seams yet")
  (cuts, additions) = counts(tab)
  expect cuts > 0

  tab.click("Finish it")
  wait(2s)
  expect crosses(tab) == cuts and sum(tab) == "279 322 120 77"
  tab.click("Leave it")
  expect crosses(tab) == 0 and not tab.is_visible("Go ahead")
  expect sum(tab) == "279 322 120 77" and unfinished(tab).is_empty()

  click_each(tab, ["Finish it", "Go ahead"])
  wait_for_ball(tab)
  left = 120 - cuts + additions
  expect panels(tab) == left and sum(tab).ends_with(" 2") and unfinished(tab) == ["120 panels"]
  ball = sum(tab)
  tab.click("Undo")
  expect sum(tab) == "279 322 120 77" and unfinished(tab) == ["{left} panels"]
  player.pick_unfinished(tab, 0)
  expect sum(tab) == ball
}

// How many places are chalk white, along two lines through the middle of the mat.
fn chalk_on(tab: BrowserTab) -> Int {
  List
    .filled_by(30, i => -0.45 + 0.03 * F64(i))
    .flat_map(at => [player.color_on_mat(tab, at, 0.0), player.color_on_mat(tab, 0.0, at)])
    .count(color => (color.r, color.g, color.b) == (255, 255, 255))
}

test "the view turns to the crosses, which are drawn on the leather and wiped by Leave it" {
  set_time_limit(120s)
  tab = open_dozen_offer()
  wait(3s)
  expect chalk_on(tab) > 0
  tab.click("Leave it")
  wait(1s)
  expect chalk_on(tab) == 0
}

type Change = dye | cut_and_undo | other_tab | new_ball | reload

test "any change to the shell withdraws the offer, and a reload forgets it" {
  set_time_limit(120s)
  tab = open_offer()
  match each(Change.all) {
    :dye => click_each(tab, ["Brush", "Dye it"])
    :cut_and_undo => click_each(tab, ["Scissors", "Cut out", "Undo"])
    :other_tab => click_each(open_workshop(), ["Scissors", "Cut out", "Undo"])
    :new_ball => click_each(tab, ["New ball", "Dice", "Undo"])
    :reload => tab.reload()
  }

  wait(1s)
  expect crosses(tab) == 0 and not tab.is_visible("Go ahead")
}

test "making his next cut by hand withdraws the offer too, but leaves the hint's crosses" {
  tab = open_offer()
  click_each(tab, ["Hint", "Cut out"])
  expect crosses(tab) == 2 and not tab.is_visible("Go ahead") and unfinished(tab).is_empty()
}

test "in a tab that missed another's change, he cuts nothing more" {
  (tab, has_begun) = (open_offer(), each(false, true))
  if has_begun { tab.click("Go ahead") }
  var dyed = saved_bench(tab)
  dyed.scraps[0].dye = :sky
  tab.store(:local, "bench", json.encode(dyed), is_heard: false)
  if not has_begun { tab.click("Go ahead") }
  wait(3s)
  tab.reload()
  expect saved_bench(tab).is_same_but_for_pattern(dyed)
  expect unfinished(tab).size == if has_begun { 1 } else { 0 }
}

test "Stop, or a move in either tab, leaves the work where he has got to" {
  set_time_limit(120s)
  (tab, other) = (open_offer(), open_workshop())
  tab.click("Go ahead")
  expect panels(tab) == 8 and crosses(tab) == 2
  match each(0..3) {
    0 => tab.click("Stop")
    1 => click_each(tab, ["Brush", "Dye it"])
    else => click_each(other, ["Brush", "Dye it"])
  }

  wait(3s)
  expect panels(tab) == 8 and panels(other) == 8 and crosses(tab) == 0
  expect not tab.is_visible("Stop") and counts(tab) == (2, 0) and unfinished(tab) == ["9 panels"]
}

test "his cutting takes nothing off the shelf, even a shell that he passes through" {
  set_time_limit(120s)
  tab = open_offer()
  click_each(tab, ["Hint", "Cut out", "New ball", "Dice"])
  player.store_bench(tab, grown_work(samples.doughnut()))
  expect counts(tab) == (3, 0) and unfinished(tab) == ["8 panels"]
  click_each(tab, ["Finish it", "Go ahead"])
  wait_for_ball(tab)
  expect unfinished(tab) == ["9 panels", "8 panels"]
}

test "if the browser won't save the shelf, a reload finds the shell uncut" {
  set_time_limit(120s)
  tab = open_offer()
  tab.set_storage_full(true)
  tab.click("Go ahead")
  tab.set_storage_full(false)
  relents = each(false, true)
  if relents { wait(1s) }
  tab.reload()
  expect if relents { unfinished(tab) == ["9 panels"] } else { sum(tab) == "9 18 9 0" }
}

test "an offer can be answered from the keyboard, and a second Enter doesn't say yes" {
  tab = open_workshop(bench: grown_work(samples.doughnut()))
  _ = counts(tab)
  tab.press_in("Finish it", "enter")
  tab.press("enter")
  expect sum(tab) == "9 18 9 0" and crosses(tab) == 3
  tab.press("escape")
  expect crosses(tab) == 0

  tab.press_in("Finish it", "enter")
  for key in ["tab", "enter"] { tab.press(key) }
  expect panels(tab) == 8 and tab.is_focused("Stop")
}

test "a phone shows the offer together with the mat" {
  tab = open_workshop(bench: grown_work(samples.doughnut()))
  tab.resize(360, 700)
  _ = counts(tab)
  tab.click("Finish it")
  wait(1s)
  (mat, offer) = (tab.bounding_box(css(".mat")), tab.bounding_box(css(".offer")))
  expect mat.y >= 0.0 and mat.height >= 250.0 and not mat.overlaps(offer)
  expect offer.y + offer.height <= 700.0 and not tab.overflows_horizontally(css("html"))
}

fn ask_for_rounder(tab: BrowserTab) -> Text {
  tab.click("Make it rounder")
  expect becomes_true(10s, () => not tab.has_text(css(".offer"), "thinking"))
  tab.texts(css(".offer p")).join("")
}

// The balls on the shelf, and then the children whose wishes are granted.
fn balls_and_wishes(tab: BrowserTab) -> List<Text> {
  tab.click("Shelf")
  found = tab.texts(css("dialog .kept b")) + tab.texts(css("dialog .wishes .met b"))
  tab.click("Close")
  found
}

test "a football's bump is altered away, and the new ball counts once it's pumped" {
  set_time_limit(240s)
  tab = open_workshop()
  sew_bump(tab, "Football")
  expect sum(tab) == "61 95 36 2"
  pump_up(tab)
  expect tab.texts(css(".roundness")) == ["88%"]
  tab.click("Back to the bench")

  expect ask_for_rounder(tab).starts_with("He would cut 5 and add 1, to take it from 88% to 99%")
  expect crosses(tab) == 5 and sum(tab) == "61 95 36 2"
  tab.click("Go ahead")
  wait_for_ball(tab)
  expect sum(tab) == "60 90 32 2" and unfinished(tab).is_empty()
  expect balls_and_wishes(tab) == ["88% round", "Mina"]

  pump_up(tab)
  expect tab.texts(css(".roundness")) == ["99%"]
  expect balls_and_wishes(tab) == ["99% round", "88% round", "Mina", "Ada"]
  click_each(tab, ["Back to the bench", "Undo"])
  expect sum(tab) == "61 95 36 2" and unfinished(tab).is_empty()
}

fn open_dozen_offer() -> BrowserTab {
  tab = open_workshop()
  sew_bump(tab, "Dozen")
  expect sum(tab) == "21 35 16 2"
  expect ask_for_rounder(tab).starts_with("He would cut 5 and add 1, to take it from 87% to 95%")
  tab
}

test "an alteration that's stopped after one cut leaves the unpumped ball on the shelf" {
  set_time_limit(120s)
  tab = open_dozen_offer()
  click_each(tab, ["Go ahead", "Stop"])
  wait(2s)
  expect panels(tab) == 15 and counts(tab) == (0, 1)
  tab.reload()
  expect panels(tab) == 15 and unfinished(tab) == ["16 panels Dozen"]
}

test "a cut in another tab withdraws an alteration, even if he would have made it" {
  set_time_limit(120s)
  (other, tab) = (open_workshop(), open_dozen_offer())
  other.click("Scissors")
  for _ in 0..each(1, 2) { other.click("Turn right") }
  expect player.advice(other) == "Cut this triangle out."
  other.click("Cut out")
  expect crosses(tab) == 0 and not tab.is_visible("Go ahead")
  expect panels(tab) == 15 and counts(tab) == (0, 1)
}

test "he can't better a football, and asking changes nothing" {
  set_time_limit(120s)
  tab = open_workshop()
  player.sew_pattern(tab, "Football")
  wait(6s)
  saved = tab.stored(:local, "bench")
  expect ask_for_rounder(tab) == "He says that he can’t better it."
  expect tab.stored(:local, "bench") == saved and tab.stored(:local, "shelf") is none
  expect crosses(tab) == 0 and not tab.is_visible("Go ahead")
  tab.click("Undo")
  expect sum(tab) == "5 0 1 6" and tab.count(css(".offer")) == 0
}

test "a change while he's thinking about a ball gets no offer" {
  tab = open_workshop(bench: grown_work(samples.with_bump(:dozen)))
  click_each(tab, ["Brush", "Make it rounder"])
  expect tab.texts(css(".offer p")) == ["He’s thinking…"]
  tab.click("Dye it")
  wait(10s)
  expect tab.count(css(".offer")) == 0 and crosses(tab) == 0
}

test "he can be stopped while he's thinking about a ball, and asked again" {
  set_time_limit(240s)
  tab = open_workshop()
  sew_bump(tab, "Dozen")
  expect sum(tab) == "21 35 16 2"
  tab.click("Make it rounder")
  expect tab.texts(css(".offer p")) == ["He’s thinking…"]
  tab.click("Stop")
  wait(10s)
  expect tab.count(css(".offer")) == 0 and crosses(tab) == 0
  expect ask_for_rounder(tab).starts_with("He would cut 5 and add 1, to take it from 87% to 95%")

  tab.click("Leave it")
  player.sew_pattern(tab, "Dice")
  expect ask_for_rounder(tab) == "He says that he can’t better it."
  tab.click("All right")
  expect tab.count(css(".offer")) == 0
}

test "a random ball can be altered twice, and pumps as he promised, even after a reload" {
  set_time_limit(240s)
  tab = open_workshop(
    bench: grown_work(samples.followed(samples.strip(1), samples.closed_doodle(each(2, 9), 14)))
  )
  for is_reloaded in [false, true] {
    promised = ask_for_rounder(tab).cut_text("% to ").1?.cut(' ').0 else panic("there's no offer")
    tab.click("Go ahead")
    wait_for_ball(tab)
    if is_reloaded { tab.reload() }
    pump_up(tab)
    expect tab.texts(css(".roundness")) == [promised]
    tab.click("Back to the bench")
  }
}

// Says yes to his offer, and counts the panels that he then cuts out and adds, until it's a ball.
fn watch_him_work(tab: BrowserTab) -> (Int, Int) {
  var cuts = 0, additions = 0, count = panels(tab)
  tab.click("Go ahead")
  for _ in 0..100 {
    change = panels(tab) - count
    if change < 0 { cuts -= change } else { additions += change }
    count += change
    if tab.is_visible("Pump it up") { break }
    wait(300ms)
  }

  expect tab.is_visible("Pump it up") and not tab.is_visible("Stop")
  (cuts, additions)
}

test "he carries out an alteration in which a panel that he cuts is sewn back" {
  set_time_limit(240s)
  tab = open_workshop()
  click_each(tab, ["New ball", "Begin with a square"])
  for _ in 0..7 { tab.click("Stitch") }
  tab.click("Finish it")
  wait_for_ball(tab)
  for _ in 0..2 {
    tab.click("Scissors")
    for _ in 0..6 { tab.click("Turn left") }
    click_each(tab, ["Cut out", "Finish it"])
    wait_for_ball(tab)
  }

  expect sum(tab) == "16 27 13 2"
  expect ask_for_rounder(tab).starts_with("He would cut 4 and add 10, to take it from 65% to 72%")
  expect watch_him_work(tab) == (4, 10) and panels(tab) == 19
  pump_up(tab)
  expect tab.texts(css(".roundness")) == ["72%"]
}

test "such an alteration of a friend's ball is one step for Undo and for Redo" {
  set_time_limit(240s)
  tab = open_workshop()
  tab.visit(
    "/#shell1000a0j0504050404050505090q02040307050b060e090h0d0l0j0p0q0m0g080o0f0n0i0c0t100r010u0011120a130k140s150v4f7f8a14"
  )
  expect sum(tab) == "11 19 10 2"
  expect ask_for_rounder(tab).starts_with("He would cut 2 and add 3, to take it from 74% to 86%")
  expect watch_him_work(tab) == (2, 3) and panels(tab) == 11
  tab.click("Undo")
  expect sum(tab) == "11 19 10 2"
  tab.click("Redo")
  pump_up(tab)
  expect tab.texts(css(".roundness")) == ["86%"]
}
