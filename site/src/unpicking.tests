import ./census { Census }
import ./corners
import ./moves
import ./patterns { Pattern }
import ./samples
import ./leather { Scrap }

test "a strip can lose an end, but not its middle or its last panel" {
  expect census.of(without(samples.strip(3), each(0, 2)))
    == Census { corners: 6, seams: 1, panels: 2, open_edges: 6 }
  expect without(samples.strip(3), 1) fails Refusal.falls_apart
  expect without(samples.strip(1), 0) fails Refusal.last_panel
}

test "any panel of a ball leaves a hole of its own shape, and can go back in" {
  ball = Pattern.lantern.finished()
  for index, panel in ball.panels {
    holed = without(ball, index)
    rim = corners.open_edges(holed)
    expect rim.size == panel.shape.sides and patterns.marks(holed, ball) is not none
    expect census.of(moves.apply(holed, :add(rim[0], Scrap { shape: panel.shape })))
      == census.of(ball)
  }
}
