// What's in hand, and where it's aimed, when a shell comes from a link or the shelf.
import test_tabs { BrowserTab, css }
import ./leather { Scrap }
import ./link
import ./patterns { Pattern }
import ./planner
import ./player { advice, click_each, open_three_squares, open_workshop, panels, sum }
import ./samples
import ./shell { Shell }

with test_tabs

type Source = link | shelf

// Has a shell come onto the bench of a page that's open, with whatever is in hand there.
fn send_to_bench(tab: BrowserTab, source: Source, shell: Shell, pattern: Pattern?) {
  match source {
    :link => tab.visit("/#{link.code_for(shell, pattern)}")
    :shelf => {
      player.store_shelf(tab, samples.shelf_of([], [samples.grown_work(shell, pattern: pattern)]))
      player.pick_unfinished(tab, 0)
    }
  }
}

test "a shell that's picked with a hexagon in hand is ready to sew" {
  set_time_limit(120s)
  tab = open_three_squares()
  click_each(tab, ["New ball", "Begin with a hexagon"])
  player.pick_unfinished(tab, 0)
  expect sum(tab) == "8 2 3 9" and tab.count(css(".refused")) == 0
  tab.click("Stitch")
  expect panels(tab) == 4
}

test "three squares of a Dice arrive with a square in hand, ready to sew" {
  tab = open_workshop(address: "/#shell10203020l090900040308f6ee3838")
  expect sum(tab) == "8 2 3 9" and tab.texts(css(".pattern")) == ["Dice"]
  expect tab.attribute("Square", "aria-pressed") == "true" and tab.count(css(".refused")) == 0
  expect advice(tab) == "Stitch a square on here, with 1 seam."
  tab.click("Stitch")
  expect sum(tab) == "10 3 4 11" and player.dyed_panels(tab).all(it => it.ends_with("square"))
}

// Shells that are freehand, part of a pattern, off their pattern, or only in need of seams.
fn open_shells() -> List<(Shell, Pattern?)> {
  var found = List<(Shell, Pattern?)>()
  for seed in 0..8 {
    shell = samples.tangle(4 + 2 * seed, seed)
    found.push((shell, if seed % 2 == 0 { none } else { Pattern.football }))
  }

  for seed, pattern in Pattern.all {
    first = Shell(Scrap { shape: pattern.corner()[0] })
    steps = planner.by_pattern(first, pattern.finished()) else panic("a pattern can be sewn")
    found.push((samples.followed(first, steps[..2 + seed % (steps.size - 2)]), pattern))
  }

  square = samples.strip(1)
  found.push((samples.followed(square, samples.net_first(:dice, square, 0)[..5]), Pattern.dice))
  found
}

test "any open shell arrives with a scrap that fits, and that the chalk asks for" {
  set_time_limit(480s)
  source = each(Source.all)
  tab = open_workshop(frame_rate: 1)
  for turn, (shell, pattern) in open_shells() {
    tab.press(["6", "3", "5", "4"][turn % 4])
    send_to_bench(tab, source, shell, pattern)
    expect panels(tab) == shell.panels.size
    expect tab.count(css(".refused")) == 0 and advice(tab).starts_with("Stitch a")

    marks = if pattern is some(it) { patterns.marks(shell, it.finished()) } else { none }
    if marks?.values().any(mark => mark is :panel(_)) == true {
      expect not advice(tab).contains("The pattern")
    }

    tab.press("s")
    expect panels(tab) == shell.panels.size + 1
  }
}

test "a needle, scissors or brush stays in hand" {
  set_time_limit(120s)
  source = each(Source.all)
  tab = open_workshop()
  for length, tool in ["Needle", "Scissors", "Brush"] {
    tab.press_in(tool, "enter")
    send_to_bench(tab, source, samples.sheet(:square, 3 + length), none)
    expect tab.attribute(tool, "aria-pressed") == "true" and panels(tab) == 3 + length
  }
}

test "a scrap stays in hand if it fits somewhere, or if none does" {
  set_time_limit(120s)
  (panel_count, words) = each(
    (3, "Stitch a hexagon on here, with 1 seam."),
    (120, "The scrap bag is empty. It held 120 panels."),
  )
  tab = open_workshop(frame_rate: 1)
  send_to_bench(tab, :link, samples.sheet(:square, panel_count), none)
  expect tab.attribute("Hexagon", "aria-pressed") == "true" and advice(tab) == words
  expect panels(tab) == panel_count
}

test "a new pattern begins with the shape that its chalk asks for" {
  set_time_limit(120s)
  tab = open_workshop()
  for pattern in Pattern.all {
    tab.click("New ball")
    tab.press_in(pattern.label, "enter")
    expect advice(tab) == "Stitch a {pattern.corner()[1].name} on here, with 1 seam."
  }
}
