import test_tabs { css, open_tab, wait }

test "the shell is painted in the middle of the mat" with test_tabs {
  tab = open_tab("/")
  box = tab.bounding_box(css("canvas"))
  wait(100ms)
  expect tab.color_at(css("canvas"), box.width / 2.0, box.height / 2.0).a == 255
  expect tab.color_at(css("canvas"), 5.0, 5.0).a == 0
}
