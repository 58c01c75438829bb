import test_tabs { BrowserTab, css, role, wait }
import ./player { click_each, dyed_panels, open_three_squares, open_workshop, sum }
import ./samples { grown_work }
import ./shell { Shell }
import ./work
import ./patterns

with test_tabs

// The link that Share shows, from its path on.
fn shared(tab: BrowserTab) -> Text {
  tab.click("Share")
  whole = tab.value("Link")
  tab.click("Close")
  "/{whole.cut_text("://").1?.cut('/').1 else panic("it isn't a whole address")}"
}

fn answer(tab: BrowserTab) -> Text { tab.texts(css("dialog [role=status]")).join("") }

test "Share shows the page's own address with the shell in it, and the keyboard can copy it" {
  tab = open_workshop(address: "/?from=street")
  tab.press_in("Share", "enter")
  expect tab.is_focused("Copy link") and answer(tab) == ""
  tab.press("enter")
  expect answer(tab) == "Copied" and tab.copied() == tab.value("Link")
  expect tab.value("Link").starts_with("http")
  tab.press("escape")
  expect tab.is_focused("Share") and tab.address() == "/?from=street"
  expect shared(tab) == "/?from=street#{link.code_for(work.head_start().shell, :football)}"
}

type RefusingCopier {}

RefusingCopier is Copier {
  fn write(self, _text: Str) -> Copier.write { :refused }
}

test "if the browser won't copy the link, it's left to be copied by hand"
    with Copier = RefusingCopier {} {
  tab = open_workshop()
  click_each(tab, ["Share", "Copy link"])
  expect answer(tab) == "This browser wouldn’t copy it. Select the link and copy it by hand."
  expect tab.is_focused("Link")
}

test "sharing changes nothing, not even the cobbler's offer, and is no step for Undo" {
  set_time_limit(120s)
  tab = open_workshop(bench: grown_work(samples.doughnut()))
  expect player.counts(tab) == (3, 0)
  tab.click("Finish it")
  click_each(tab, ["Share", "Copy link"])
  for key in ["x", "s", "escape"] { tab.press(key) }
  expect sum(tab) == "9 18 9 0" and tab.is_visible("Go ahead") and tab.is_disabled("Undo")
  expect player.unfinished(tab).is_empty()
}

test "the link stays as it was while another tab sews, and the next Share has the new shell" {
  set_time_limit(120s)
  (other, tab) = (open_workshop(), open_three_squares())
  before = shared(tab)
  tab.click("Share")
  click_each(other, ["Square", "Stitch"])
  expect sum(tab) == "9 4 4 9" and tab.value("Link").ends_with(before)
  tab.click("Close")
  expect shared(tab) == shared(other) and shared(tab) != before
}

test "a ball is shared from the bench, and not from the pump" {
  tab = open_workshop(bench: grown_work(samples.cube()))
  expect tab.is_visible("Share")
  tab.click("Pump it up")
  expect not tab.is_visible("Share")
}

const greeting = "A friend sent you this shell."
const complaint = "That link doesn't hold a shell."

fn address_of(shell: Shell) -> Text { "/#{link.code_for(shell, none)}" }

fn granted(tab: BrowserTab) -> List<Text> { tab.texts(css(".wishes .met b")) }

test "half a Dice arrives with its dyes and its pattern, whatever its sender does next" {
  set_time_limit(120s)
  sender = open_workshop()
  click_each(sender, ["New ball", "Dice", "Stitch", "Stitch", "Brush", "Sky", "Dye it"])
  address = shared(sender)
  friend = open_workshop(address: address, browser: "friend")
  expect sum(friend) == "8 2 3 9" and friend.texts(css(".pattern")) == ["Dice"]
  expect dyed_panels(friend) == ["Brick square", "Brick square", "Sky square"]
  expect player.plan(friend) == "He would cut none and add 3."
  expect friend.is_visible(greeting) and not friend.is_visible(complaint)
  expect not sender.is_visible(greeting)

  sender.click("Undo")
  expect dyed_panels(sender) == ["Brick square", "Brick square", "Brick square"]
  sender.click("Finish it")
  expect test_tabs.becomes_true(10s, () => sum(sender) == "8 12 6 2")
  third = open_workshop(address: address, browser: "third")
  expect sum(third) == "8 2 3 9" and dyed_panels(third) == dyed_panels(friend)
}

test "a pumped Carnival arrives unpumped, and grants its wishes once the friend pumps it" {
  set_time_limit(240s)
  sender = open_workshop()
  player.sew_pattern(sender, "Carnival")
  player.pump_up(sender)
  expect sender.texts(css(".roundness")) == ["97%"]
  sender.click("Back to the bench")
  address = shared(sender)
  sender.close()

  friend = open_workshop(address: address, browser: "friend")
  expect sum(friend) == "60 120 62 2" and friend.is_visible("Pump it up")
  friend.click("Shelf")
  expect friend.count(css(".kept, .unfinished")) == 0 and granted(friend).is_empty()
  friend.click("Close")
  player.pump_up(friend)
  expect friend.texts(css(".roundness")) == ["97%"] and granted(friend) == ["Mina", "Ada"]
}

test "a sheet of 120 hexagons goes in a link of under 2,000 characters" {
  set_time_limit(480s)
  sender = open_workshop(frame_rate: 1)
  click_each(sender, ["New ball", "Begin with a hexagon"])
  for _ in 0..119 { sender.press("s") }
  address = shared(sender)
  sender.close()
  expect address.size - "/".size <= 2000
  friend = open_workshop(address: address, browser: "friend")
  expect sum(friend) == "279 322 120 77" and friend.texts(css(".pattern")) == ["Your own"]
}

test "a doughnut's link can be pasted into a tab that shows the page" {
  set_time_limit(120s)
  address = shared(open_workshop(bench: grown_work(samples.doughnut())))
  friend = open_workshop(browser: "friend")
  expect sum(friend) == "18 7 5 16" and not friend.is_visible(greeting)
  friend.visit(address)
  expect sum(friend) == "9 18 9 0" and friend.is_visible(greeting)
  expect player.unfinished(friend).is_empty()
}

test "a link that's cut short says so, and leaves the first shell" {
  set_time_limit(120s)
  address = "/#{link.code_for(patterns.Pattern.carnival.finished(), :carnival)}"
  friend = open_workshop(
    address: address.first_bytes(each(address.size - 1, address.size - 10, "/#s".size)),
    browser: "friend",
  )
  expect friend.is_visible(complaint) and not friend.is_visible(greeting)
  expect sum(friend) == "18 7 5 16" and friend.is_disabled("Undo")
  friend.visit(address)
  expect sum(friend) == "60 120 62 2" and not friend.is_visible(complaint)
}

test "a link that can't be read leaves the pump and the saves alone" {
  set_time_limit(120s)
  tab = open_workshop(bench: grown_work(samples.cube()))
  player.pump_up(tab)
  before = (tab.stored(:local, "bench"), tab.stored(:local, "shelf"))
  tab.visit(each("/#nonsense", "/#%ff%", "{address_of(samples.strip(2))}."))
  expect tab.is_visible(complaint) and tab.is_visible("Take it to the street")
  expect (tab.stored(:local, "bench"), tab.stored(:local, "shelf")) == before
  tab.click("All right")
  expect not tab.is_visible(complaint)
}

test "a link shelves the friend's own sewing, and Undo brings that back" {
  set_time_limit(120s)
  own = open_three_squares()
  address = address_of(samples.cube())
  is_pasted = each(true, false)
  if is_pasted { own.visit(address) }
  tab = if is_pasted { own } else { open_workshop(address: address) }
  for it in [own, tab] {
    expect sum(it) == "8 12 6 2" and player.unfinished(it) == ["3 panels"]
  }

  tab.click("Undo")
  expect sum(tab) == "8 2 3 9" and player.unfinished(tab) == ["6 panels"]
  expect not tab.is_visible(greeting)
}

test "a reload keeps what was sewn since a link, and the link can be pasted again" {
  set_time_limit(120s)
  address = "/?from=a%20chat&x=\\#{link.code_for(samples.strip(2), none)}"
  tab = open_workshop(address: address)
  expect tab.address() == "/?from=a%20chat&x=\\"
  for _ in 0..2 {
    expect sum(tab) == "6 1 2 7" and tab.is_visible(greeting)
    tab.click("Stitch")
    expect not tab.is_visible(greeting)
    tab.visit(address)
  }

  tab.click("Stitch")
  tab.back()
  tab.reload()
  expect sum(tab) == "10 2 3 11" and not tab.is_visible(greeting)
}

test "a pasted link comes to the bench from the pump or a dialog, and stops the cobbler" {
  set_time_limit(120s)
  tab = open_workshop(bench: grown_work(samples.cube()))
  match each("pump", "dialog", "cobbler") {
    "pump" => tab.click("Pump it up")
    "dialog" => tab.click("Share")
    else => click_each(tab, ["New ball", "Football", "Finish it"])
  }

  tab.visit("/#{link.code_for(work.head_start().shell, :football)}")
  wait(2s)
  expect sum(tab) == "18 7 5 16" and tab.is_visible(greeting) and tab.count(role(:dialog)) == 0
}

test "on a phone a finger can share, and the link and the greeting fit" {
  set_time_limit(120s)
  tab = open_workshop(address: address_of(samples.open_tube(30)), size: (320, 640), has_touch: true)
  expect not tab.overflows_horizontally(css("html"))
  for box in tab.bounding_boxes(css("button, .mat")) {
    expect not tab.bounding_box(css(".greeting")).overlaps(box)
  }

  for label in ["Share", "Copy link"] { tab.tap(label) }
  expect answer(tab) == "Copied" and tab.copied() == tab.value("Link")
  for box in tab.bounding_boxes(css("dialog, dialog input, dialog button")) {
    expect box.x >= 0.0 and box.x + box.width <= 320.0
  }
}

test "Help explains sharing" {
  tab = open_workshop()
  tab.click("Help")
  expect tab.has_text(role(:dialog), "Share gives a link to the shell on the bench")
}
