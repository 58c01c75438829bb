// What's in hand, and where it's aimed, when a shell comes from a link or the shelf.
import test_tabs { BrowserTab, css, wait }
import ./leather { Scrap, Shape }
import ./link
import ./patterns { Pattern }
import ./planner
import ./player { advice, open_workshop, panels }
import ./samples
import ./shell { Shell }

with test_tabs

type Source = link | shelf

fn bring(tab: BrowserTab, source: Source, shell: Shell, pattern: Pattern?) {
  match source {
    :link => tab.visit("/#{link.code_for(shell, pattern)}")
    :shelf => {
      player.store_shelf(tab, samples.shelf_of([], [samples.grown_work(shell, pattern: pattern)]))
      player.pick_unfinished(tab, 0)
    }
  }
}

// Shells that are freehand, part of a pattern, off their pattern, or only in need of seams.
fn open_shells() -> List<(Shell, Pattern?)> {
  var found = List<(Shell, Pattern?)>()
  for seed in 0..8 {
    shell = samples.tangle(4 + 2 * seed, seed)
    found.push((shell, if seed % 2 == 0 { none } else { Pattern.football }))
  }

  for seed, pattern in Pattern.all {
    first = Shell(Scrap { shape: pattern.corner()[0] })
    steps = planner.by_pattern(first, pattern.finished()) else panic("a pattern can be sewn")
    found.push((samples.followed(first, steps[..2 + seed % (steps.size - 2)]), pattern))
  }

  square = samples.strip(1)
  found.push((samples.followed(square, samples.net_first(:dice, square, 0)[..5]), Pattern.dice))
  found
}

test "any open shell arrives with a scrap that fits, and that the chalk asks for" {
  set_time_limit(480s)
  source = each(Source.all)
  tab = open_workshop(frame_rate: 1)
  for turn, (shell, pattern) in open_shells() {
    tab.press(["6", "3", "5", "4"][turn % 4])
    bring(tab, source, shell, pattern)
    expect panels(tab) == shell.panels.size
    expect tab.count(css(".refused")) == 0 and advice(tab).starts_with("Stitch a")

    marks = if pattern is some(it) { patterns.marks(shell, it.finished()) } else { none }
    if marks?.values().any(mark => mark is :panel(_)) == true {
      expect not advice(tab).contains("The pattern")
    }

    tab.press("s")
    expect panels(tab) == shell.panels.size + 1
  }
}

test "a needle, scissors or brush stays in hand" {
  set_time_limit(120s)
  source = each(Source.all)
  tab = open_workshop()
  for length, tool in ["Needle", "Scissors", "Brush"] {
    tab.press_in(tool, "enter")
    bring(tab, source, samples.sheet(:square, 3 + length), none)
    expect tab.attribute(tool, "aria-pressed") == "true" and panels(tab) == 3 + length
  }
}

test "a scrap stays in hand if it fits somewhere, or if none does" {
  set_time_limit(120s)
  (panel_count, words) = each(
    (3, "Stitch a hexagon on here, with 1 seam."),
    (120, "The scrap bag is empty. It held 120 panels."),
  )
  tab = open_workshop(frame_rate: 1)
  bring(tab, :link, samples.sheet(:square, panel_count), none)
  expect tab.attribute("Hexagon", "aria-pressed") == "true" and advice(tab) == words
  expect panels(tab) == panel_count
}

test "a new pattern begins with the shape that its chalk asks for" {
  set_time_limit(120s)
  tab = open_workshop()
  for pattern in Pattern.all {
    tab.click("New ball")
    tab.press_in(pattern.label, "enter")
    expect advice(tab) == "Stitch a {pattern.corner()[1].name} on here, with 1 seam."
  }
}
