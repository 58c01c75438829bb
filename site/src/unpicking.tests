import ./census { Census }
import ./corners
import ./drape
import ./model
import ./moves
import ./patterns { Pattern }
import ./samples
import ./leather { Scrap }

test "a strip can lose an end, but not its middle or its last panel" {
  expect census.of(without(samples.strip(3), each(0, 2)))
    == Census { corners: 6, seams: 1, panels: 2, open_edges: 6 }
  expect without(samples.strip(3), 1) fails Refusal.falls_apart
  expect without(samples.strip(1), 0) fails Refusal.last_panel
}

test "any panel of a ball leaves a hole of its own shape, and can go back in" {
  ball = Pattern.lantern.finished()
  for index, panel in ball.panels {
    holed = without(ball, index)
    rim = corners.open_edges(holed)
    expect rim.size == panel.shape.sides and patterns.marks(holed, ball) is not none
    expect census.of(moves.apply(holed, :add(rim[0], Scrap { shape: panel.shape })))
      == census.of(ball)
  }
}

test "a tube opens into a strip, and a doughnut keeps its handle" {
  expect census.of(without(samples.open_tube(5), each(0..5)))
    == Census { corners: 10, seams: 3, panels: 4, open_edges: 10 }
  expect census.of(without(samples.doughnut(), each(0..9)))
    == Census { corners: 9, seams: 14, panels: 8, open_edges: 4 }
}

test "a corner comes apart when the panel that held it together is cut out" {
  // At one corner, only the ring's first square links its last square to the flap.
  var flapped = samples.open_tube(4)
  flapped.attach(1, Scrap { shape: :square })
  flapped.attach(5, Scrap { shape: :square })
  flapped.join(19, 21)
  expect census.of(flapped).corners == 11
  expect census.of(without(flapped, 0)).corners == 12
}

test "any panel of any shell is cut out as in the plain model" {
  set_time_limit(120s)
  starts = samples.every_start()
  seed = each(0..starts.size)
  shells = starts[seed].shells_after(samples.random_tries(seed, 120))
  for at in 0..shells.size by 4 {
    shell = shells[at]
    for panel in 0..shell.panels.size {
      found = model.Verdict.allowed(model.of(without(shell, panel))) catch refusal {
        model.Verdict.refused([refusal])
      }

      expect found == model.of(shell).without(panel, hinges(shell, panel))
    }
  }
}

test "the panels that are left stay where they hung" {
  shell = each(Pattern.lantern, Pattern.star).finished()
  hung = drape.wrapped(shell)
  before = hung.points(shell)
  for panel in 0..shell.panels.size {
    (rest, order) = (without(shell, panel), hinges(shell, panel))
    after = drape.grown(rest, order.map(hinge => hung.pose_from(shell, hinge))).points(rest)
    for edge, source in order.flat_map(hinge => round_from(shell, hinge)) {
      expect (after[edge] - before[source]).length() < 0.02
    }
  }
}
