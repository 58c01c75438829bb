import test_tabs { BrowserTab, css, role, wait }
import ./player { click_each, open_three_squares, open_workshop, sum }
import ./samples
import ./work

with test_tabs

// The link that Share shows, from its path on.
fn shared(tab: BrowserTab) -> Text {
  tab.click("Share")
  whole = tab.value("Link")
  tab.click("Close")
  "/{whole.cut_text("://").1?.cut('/').1 else panic("it isn't a whole address")}"
}

fn answer(tab: BrowserTab) -> Text { tab.texts(css("dialog [role=status]")).join("") }

test "Share shows the page's own address with the shell in it, and the keyboard can copy it" {
  tab = test_tabs.open_tab("/?from=street")
  tab.set_frame_rate(10)
  tab.press_in("Share", "enter")
  expect tab.is_focused("Copy link") and answer(tab) == ""
  tab.press("enter")
  expect answer(tab) == "Copied" and tab.copied() == tab.value("Link")
  expect tab.value("Link").starts_with("http")
  tab.press("escape")
  expect tab.is_focused("Share") and tab.address() == "/?from=street"
  expect shared(tab) == "/?from=street#{link.code_for(work.head_start().shell, :football)}"
}

type RefusingCopier {}

RefusingCopier is Copier {
  fn write(self, _text: Str) -> Copier.write { :refused }
}

test "if the browser won't copy the link, it's left to be copied by hand"
    with Copier = RefusingCopier {} {
  tab = open_workshop()
  click_each(tab, ["Share", "Copy link"])
  expect answer(tab) == "This browser wouldn’t copy it. Select the link and copy it by hand."
  expect tab.is_focused("Link")
}

test "sharing changes nothing, not even the cobbler's offer, and is no step for Undo" {
  set_time_limit(120s)
  tab = player.open_with(samples.doughnut())
  expect player.counts(tab) == (3, 0)
  tab.click("Finish it")
  click_each(tab, ["Share", "Copy link"])
  for key in ["x", "s", "escape"] { tab.press(key) }
  expect sum(tab) == "9 18 9 0" and tab.is_visible("Go ahead") and tab.is_disabled("Undo")
  expect player.unfinished(tab).is_empty()
}

test "the link stays as it was while another tab sews, and the next Share has the new shell" {
  set_time_limit(120s)
  (other, tab) = (open_workshop(), open_three_squares())
  before = shared(tab)
  tab.click("Share")
  click_each(other, ["Square", "Stitch"])
  expect sum(tab) == "9 4 4 9" and tab.value("Link").ends_with(before)
  tab.click("Close")
  expect shared(tab) == shared(other) and shared(tab) != before
}

test "a ball is shared from the bench, and not from the pump" {
  tab = player.open_with(samples.cube())
  expect tab.is_visible("Share")
  tab.click("Pump it up")
  expect not tab.is_visible("Share")
}
