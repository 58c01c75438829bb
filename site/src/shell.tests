import ./samples { fan_of, finish, start, strip }

test "a corner is missing whatever its panels leave of 360 degrees" {
  expect fan_of([:triangle]).missing_at(0) == 300
  expect fan_of([:square, :pentagon]).missing_at(0) == 162
  expect fan_of([:pentagon, :hexagon, :hexagon]).missing_at(0) == 12
  expect fan_of([:hexagon, :hexagon, :hexagon]).missing_at(0) == 0
}

test "sewing a corner shut brings the far ends of its two edges together" {
  var shell = fan_of([:square, :square, :square])
  shell.sew(start(0), finish(11))
  expect shell.edges[0].mate == 11 and shell.edges[11].mate == 0
  expect shell.missing_at(0) == 90
  expect shell.missing_at(shell.edges[0].to) == 180
}

test "an edge takes only one seam" {
  var shell = strip(3)
  expect shell.attach(2, Scrap { shape: :triangle }) fails Refusal.not_open
  expect shell.sew(start(2), finish(10)) fails Refusal.not_open
  expect shell.sew(start(0), finish(99)) fails Refusal.not_open
}

test "a strip can be sewn into a tube, but not into a Möbius band" {
  var shell = strip(6)
  expect shell.sew(start(0), start(22)) fails Refusal.twist
  expect shell.sew(finish(0), finish(22)) fails Refusal.twist
  shell.sew(start(0), finish(22))
  expect shell.seams.size == 6
}

test "a panel that's too wide for its corner is refused" {
  var shell = fan_of([:square, :square, :square])
  expect shell.attach(11, Scrap { shape: :pentagon }) fails Refusal.overlap(18)
  shell.attach(11, Scrap { shape: :square })
}

test "two panels can't close a corner, and a panel can't meet itself" {
  var pair = fan_of([:square, :square])
  expect pair.sew(start(0), finish(7)) fails Refusal.folded_flat
  expect pair.sew(finish(7), start(0)) fails Refusal.folded_flat
  expect pair.sew(start(0), finish(2)) fails Refusal.sewn_to_itself
  expect pair.sew(start(0), finish(0)) fails Refusal.sewn_to_itself

  // This would bring corners 1 and 2 of the first square together.
  var short = strip(2)
  expect short.sew(start(0), finish(5)) fails Refusal.sewn_to_itself
}

test "the scrap bag holds 120 panels" {
  var shell = strip(120)
  expect shell.attach(0, Scrap { shape: :square }) fails Refusal.no_scraps
}
