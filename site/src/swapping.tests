// What becomes of the shell on the bench when another takes its place.
import json { Json }
import random
import test_tabs { BrowserTab, css, wait }
import ./leather { Scrap }
import ./patterns { Pattern }
import ./player {
  click_each, open_three_squares, open_workshop, pick_unfinished, pump_up, sew_pattern, sum,
  unfinished,
}
import ./samples
import ./shell { Seam }
import ./work { Work }

with test_tabs

test "a shell that New ball replaces outlasts a reload, and comes off the shelf when it's picked" {
  set_time_limit(120s)
  tab = open_three_squares()
  expect sum(tab) == "8 2 3 9" and unfinished(tab).is_empty()
  click_each(tab, ["New ball", "Dice"])
  tab.reload()
  expect sum(tab) == "4 0 1 5" and unfinished(tab) == ["3 panels"]
  pick_unfinished(tab, 0)
  expect sum(tab) == "8 2 3 9" and unfinished(tab).is_empty()
}

test "a pick swaps two unfinished shells, and so do Undo and Redo" {
  set_time_limit(120s)
  tab = open_workshop()
  click_each(tab, ["New ball", "Dice", "Stitch", "Stitch"])
  click_each(tab, ["New ball", "Begin with a triangle", "Stitch"])
  tab.reload()
  pick_unfinished(tab, 0)
  expect unfinished(tab) == ["2 panels"]
  expect sum(tab) == "8 2 3 9" and tab.texts(css(".pattern")) == ["Dice"]
  tab.click("Undo")
  expect sum(tab) == "4 1 2 5" and unfinished(tab) == ["3 panels Dice"]
  click_each(tab, ["Redo", "Finish it"])
  wait(3s)
  expect sum(tab) == "8 12 6 2"
  pump_up(tab)
  expect tab.texts(css(".roundness")) == ["85%"]
}

test "two tabs show one bench, and the shell that it replaced just once" {
  set_time_limit(120s)
  (second, first) = (open_workshop(), open_three_squares())
  click_each(first, ["New ball", "Dice"])
  for tab in [first, second] {
    expect sum(tab) == "4 0 1 5" and unfinished(tab) == ["3 panels"]
  }
}

test "the shell of a first visit is only kept once it has been touched" {
  set_time_limit(120s)
  tab = open_workshop()
  tab.reload()
  click_each(tab, ["New ball", "Dice"])
  expect unfinished(tab).is_empty()
  click_each(tab, ["Undo", "Brush", "Dye it", "New ball", "Dice"])
  expect unfinished(tab) == ["5 panels Football"]
}

test "a pumped ball that's dyed is another shell" {
  set_time_limit(120s)
  tab = open_workshop()
  sew_pattern(tab, "Dice")
  pump_up(tab)
  click_each(tab, ["Back to the bench", "Brush", "Sky", "Dye it", "New ball", "Samosa"])
  expect player.shelved_balls(tab) == ["85% round"] and unfinished(tab) == ["6 panels Dice"]
  pick_unfinished(tab, 0)
  pump_up(tab)
  expect player.shelved_balls(tab) == ["85% round", "85% round"] and unfinished(tab).is_empty()
}

test "a ball that's given away isn't kept as unfinished, but another that's sewn like it is" {
  set_time_limit(120s)
  is_old_save = each(false, true)
  tab = open_workshop()
  sew_pattern(tab, "Samosa")
  pump_up(tab)
  if is_old_save {
    saved = tab.stored(:local, "bench") else panic("nothing is saved")
    tab.store(:local, "bench", "{saved.cut_text(`,"id":`).0}\}", is_heard: false)
    tab.reload()
  }

  click_each(tab, ["Shelf", "Give away"])
  tab.reload()
  sew_pattern(tab, "Samosa")
  expect unfinished(tab).is_empty()
  click_each(tab, ["New ball", "Dice"])
  expect unfinished(tab) == ["4 panels Samosa"]
}

test "a ball that another tab sets aside while it's on the pump ends up on the shelf once" {
  set_time_limit(120s)
  (first, second) = (open_workshop(), open_workshop())
  sew_pattern(first, "Samosa")
  first.click("Pump it up")
  click_each(second, ["New ball", "Dice", "Stitch"])
  expect unfinished(second) == ["4 panels Samosa"]
  click_each(first, ["Pump", "Pump", "Pump", "Pump", "New ball", "Gem"])
  expect unfinished(second) == ["2 panels Dice"]
}

test "pumping a ball doesn't count for one with another pattern, which another tab has sewn" {
  set_time_limit(120s)
  presses = ["Stitch", "Stitch", "Turn left", "Pinch", "Stitch"]
  (first, second) = (open_workshop(), open_workshop())
  click_each(first, ["New ball", "Samosa"] + presses + ["Pump it up"])
  click_each(second, ["New ball", "Begin with a triangle"] + presses)
  click_each(first, ["Pump", "Pump", "Pump", "Pump", "New ball", "Gem"])
  expect unfinished(second) == ["4 panels"]
}

test "New ball in a tab that missed another's stitch keeps that stitch" {
  set_time_limit(120s)
  tab = open_three_squares()
  later = tab.stored(:local, "bench")
  tab.click("Undo")
  tab.store(:local, "bench", later, is_heard: false)
  click_each(tab, ["New ball", "Dice"])
  expect unfinished(tab) == ["3 panels"]
}

test "a swap that the browser won't save loses neither shell, whether or not it relents" {
  set_time_limit(120s)
  (is_pick, relents) = (each(false, true), each(false, true))
  tab = open_three_squares()
  click_each(tab, ["New ball", "Lantern", "Stitch"])
  tab.set_storage_full(true)
  if is_pick { pick_unfinished(tab, 0) } else { click_each(tab, ["New ball", "Dice"]) }
  tab.set_storage_full(false)
  if relents { click_each(tab, ["Brush", "Dye it"]) }
  tab.reload()
  kept = on_shelf(tab) + [on_bench(tab)]
  expect kept.any(it => it.scraps.size == 3) and kept.any(it => it.pattern == Pattern.lantern)
  expect (on_bench(tab).pattern != Pattern.lantern) == relents
}

// A model of the bench, the shelf and two tabs' Undo, written from the rules in README.md.

data Sewing { scraps: List<Scrap>, seams: List<Seam>, pattern: Pattern? }
data Piece { sewing: Sewing, is_pumped: Bool = false, is_head_start: Bool = false }
data Change { other: Piece, is_swap: Bool }
data Changes { back: List<Change> = [], forward: List<Change> = [] }

data Model {
  bench: Piece,
  changes: List<Changes> = [Changes {}, Changes {}],
  unfinished: List<Sewing> = [],
  balls: List<Sewing> = [],
}

// Makes a change, which is a new step for each tab but the one whose Undo or Redo it is.
fn Model.change_to(
  edit self,
  take next: Piece,
  is_swap: Bool,
  retraced_in: Size? = none,
  is_cobbled: Bool = false,
) {
  for tab in 0..2 {
    if retraced_in == tab { continue }
    @changes[tab].back.push(Change { other: @bench, is_swap })
    @changes[tab].forward.clear()
  }

  last = replace(edit @bench, next)
  if not is_swap { return }
  is_spare = last.sewing.scraps.size == 1 or last.is_head_start or last.is_pumped
  if not is_spare and not @balls.has(last.sewing) {
    @unfinished = [last.sewing] + @unfinished.filter(it => it != last.sewing)
  }

  if not @bench.is_pumped and not @bench.is_head_start and not is_cobbled {
    @unfinished = @unfinished.filter(it => it != @bench.sewing)
  }
}

fn Model.retrace(edit self, tab: Size, is_undo: Bool) {
  edit changes = @changes[tab]
  change = (if is_undo { changes.back.pop() } else { changes.forward.pop() }) else return
  reversed = Change { ..change, other: @bench }
  if is_undo { changes.forward.push(reversed) } else { changes.back.push(reversed) }
  @change_to(change.other, change.is_swap, retraced_in: tab)
}

// Reading the saves is much quicker than opening the shelf, and shows what a reload would find.
data StoredShell { id: Int, work: Sewing }
data StoredShelf { unfinished: List<StoredShell> = [] }
StoredShelf is Json

fn on_bench(tab: BrowserTab) -> Sewing {
  saved = player.saved_bench(tab)
  Sewing { scraps: saved.scraps, seams: saved.seams, pattern: saved.pattern }
}

fn on_shelf(tab: BrowserTab) -> List<Sewing> {
  stored = json.decode<StoredShelf>(tab.stored(:local, "shelf") else `{}`)
  stored.unfinished.sorted_by(it => -it.id).map(it => it.work)
}

fn Model.sew(edit self, tab: BrowserTab, keys: [Str]) {
  for key in keys { tab.press(key) }
  if on_bench(tab) != @bench.sewing { @change_to(Piece { sewing: on_bench(tab) }, false) }
}

type Deed =
  | sew
  | close
  | dye
  | pump
  | cobble
  | begin
  | pick
  | pick_ball
  | give_away
  | undo
  | redo
  | reload

// Every ball that's sewn here is a Samosa, so the shelf lists them in the order they were pumped.
fn Model.act(edit self, deed: Deed, tab: BrowserTab, number: Size, choice: Size) {
  is_small = @bench.sewing.pattern == Pattern.samosa
  match deed {
    :sew => if is_small or @bench.sewing.scraps.size < 3 { @sew(tab, ["h", "s"]) }
    :close => while is_small and not tab.is_visible("Pump it up") { @sew(tab, ["h", "s"]) }
    :dye => @sew(tab, ["b", "s"])
    :pump => if is_small and tab.is_visible("Pump it up") {
      click_each(tab, ["Pump it up", "Pump", "Pump", "Pump", "Pump", "Back to the bench"])
      @bench.is_pumped = true
      @unfinished = @unfinished.filter(it => it != @bench.sewing)
      if not @balls.has(@bench.sewing) { @balls.push(@bench.sewing) }
    }
    :cobble => {
      // A doughnut takes too long to sew, so it's written into the save.
      doughnut = samples.grown_work(samples.doughnut())
      player.store_bench(tab, Work { ..doughnut, id: player.saved_bench(tab).id })
      @sew(tab, [])
      expect player.counts(tab) == (3, 0)
      click_each(tab, ["Finish it", "Go ahead", "Stop"])
      expect on_bench(tab).scraps.size == 8
      @change_to(Piece { sewing: on_bench(tab) }, true, is_cobbled: true)
    }
    :begin => {
      click_each(tab, ["New ball", ["Samosa", "Samosa", "Dice", "Begin with a square"][choice % 4]])
      @change_to(Piece { sewing: on_bench(tab) }, true)
    }
    :pick => if @unfinished.size > 0 {
      pick_unfinished(tab, choice % @unfinished.size)
      @change_to(Piece { sewing: @unfinished[choice % @unfinished.size] }, true)
    }
    :pick_ball => if @balls.size > 0 {
      click_each(tab, ["Shelf", css(".kept:first-child .tile")])
      @change_to(Piece { sewing: @balls[0], is_pumped: true }, true)
    }
    :give_away => if @balls.size > 0 {
      click_each(tab, ["Shelf", css(".kept:first-child .icon"), "Close"])
      wait(11s)
      _ = @balls.remove(0)
    }
    :undo | :redo => {
      tab.press(if deed == :undo { "ctrl+z" } else { "ctrl+shift+z" })
      @retrace(number, deed == :undo)
    }
    :reload => {
      tab.reload()
      @changes[number] = Changes {}
    }
  }
}

fn tile_for(sewing: Sewing) -> Text {
  "{sewing.scraps.size} panels {sewing.pattern?.label else ""}".trim()
}

test "whatever is done in two tabs, no shell is lost or doubled" {
  set_time_limit(480s)
  var rng = random.new(u64(each(0..4)))
  tabs = [open_workshop(frame_rate: 1), open_workshop(frame_rate: 1)]
  var model = Model { bench: Piece { sewing: on_bench(tabs[0]), is_head_start: true } }
  deeds = Deed.all[..] + [Deed.sew, Deed.close, Deed.pump, Deed.begin, Deed.undo, Deed.undo]
  for _ in 0..80 {
    number = rng.below(2)
    model.act(deeds[rng.below(deeds.size)], tabs[number], number, rng.below(12))
    expect on_bench(tabs[0]) == model.bench.sewing and on_shelf(tabs[0]) == model.unfinished
  }

  expect sum(tabs[0]) == sum(tabs[1])
  for tab in tabs { expect unfinished(tab) == model.unfinished.map(tile_for) }
}
