import test_tabs { css }
import ./player { click_each, open_workshop, sum }

test "a saved ball comes back as it was" {
  pattern = each(Pattern.all)
  shell = pattern.finished()
  work = Work { shell, poses: drape.wrapped(shell).poses, pattern }
  expect json.decode<SavedWork>(json.encode(work.saved())).restored() == work
}

test "a save that puts a third edge in a seam, or has lost a pose, isn't restored" {
  var crowded = head_start().saved()
  crowded.seams.push(Seam { first: 0, second: 1 })
  expect crowded.restored() is none
  expect SavedWork { ..head_start().saved(), poses: [] }.restored() is none
}

test "the shell and its pattern outlast a reload" with test_tabs {
  tab = open_workshop()
  click_each(tab, ["New ball", "Lantern", "Stitch"])
  tab.reload()
  expect sum(tab) == "8 1 2 9" and tab.texts(css(".pattern")) == ["Lantern"]
  tab.click("Stitch")
  expect sum(tab) == "11 3 3 11"
}

test "the page starts afresh from a damaged save" with test_tabs {
  tab = open_workshop()
  tab.click("Stitch")
  tab.store(:local, "bench", each("nonsense", `{"seams":[{"first":3,"second":99}]}`))
  tab.reload()
  expect sum(tab) == "18 7 5 16"
}
