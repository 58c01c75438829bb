import ./samples

test "a corner on the rim lists its panels from one side of the gap to the other" {
  shell = samples.fan_of([:triangle, :square, :pentagon])
  corner = after(shell, 11)
  expect corner.shapes(shell) == [:pentagon, :square, :triangle]
  expect corner.missing == 102 and corner.gap == Gap { arriving: 11, leaving: 0 }
  expect closed(shell).is_empty()
}

test "a tube has two openings" {
  expect open_edges(samples.open_tube(3)) == [1, 5, 9, 3, 11, 7]
  expect opening(samples.open_tube(3), 9) == [9, 1, 5]
}

test "a cube has eight closed corners, each missing a right angle" {
  expect all(samples.cube()).map(corner => corner.missing) == List.filled(8, 90)
  expect on_rim(samples.cube()).is_empty()
}
