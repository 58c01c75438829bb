import ./samples

test "a cube is a ball" {
  expect of(samples.cube()) == Census { corners: 8, seams: 12, panels: 6, open_edges: 0 }
  expect as_ball(samples.cube()) is not none
}

test "a patch and a tube are not balls" {
  expect of(samples.strip(3)) == Census { corners: 8, seams: 2, panels: 3, open_edges: 8 }
  expect of(samples.open_tube(4)) == Census { corners: 8, seams: 4, panels: 4, open_edges: 8 }
  expect not is_ball(samples.strip(3)) and not is_ball(samples.open_tube(4))
}

test "a doughnut has no open edges, and still isn't a ball" {
  expect of(samples.doughnut()) == Census { corners: 9, seams: 18, panels: 9, open_edges: 0 }
  expect as_ball(samples.doughnut()) is none
}
