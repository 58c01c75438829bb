import vectors { vec2 }
import ./camera { Camera }
import ./drape
import ./samples { fan_of }

test "the pointer picks a corner's tag, or else the nearest open edge that's within reach" {
  // The square's edges are 100 pixels long, and it's in the middle of the canvas.
  shell = fan_of([:square])
  seen = scene.of(shell, drape.grown(shell, []), Camera {}, vec2(600.0, 600.0))
  expect under_pointer(shell, seen, :scrap, vec2(300.0, 420.0)) == Aim.edge(0)
  expect under_pointer(shell, seen, :scrap, vec2(340.0, 300.0)) == Aim.edge(1)
  expect under_pointer(shell, seen, :scrap, vec2(355.0, 245.0)) == Aim.corner(1)
  expect under_pointer(shell, seen, :scrap, vec2(300.0, 460.0)) is none
  expect under_pointer(shell, seen, :needle, vec2(270.0, 355.0)) == Aim.eyelet(samples.start(0))
  expect under_pointer(shell, seen, :needle, vec2(330.0, 355.0)) == Aim.eyelet(samples.finish(0))
}

test "stepping stops at each open edge, and at each corner that can be pinched" {
  shell = fan_of([:square, :square, :square])
  expect stepped(shell, :scrap, none, 1) == Aim.edge(0)
  expect stepped(shell, :scrap, Aim.edge(0), 1) == Aim.edge(1)
  expect stepped(shell, :scrap, Aim.edge(0), -1) == Aim.corner(11)
  expect stepped(shell, :scrap, Aim.corner(11), -1) == Aim.edge(11)
  expect stepped(shell, :scrap, Aim.corner(1), 1) == Aim.edge(2)
}

test "work carries on at the tightest corner, until there's none" {
  expect after_sewing(fan_of([:square, :square, :square]), 1) == 11
  expect after_sewing(samples.cube(), 11) is none
  expect stepped(samples.cube(), :scrap, none, 1) is none
}
