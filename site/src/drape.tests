import ./leather { Shape }
import ./moves
import ./patterns { Pattern }
import ./samples

// How far each seam is bent, in degrees.
fn bends(shell: Shell, drape: Drape) -> List<F64> {
  points = drape.points(shell)
  shell.seams.map(seam => {
    (first, second) = (shell.edges[seam.first], shell.edges[seam.second])
    axis = (points[first.next] - points[seam.first]).normalize_or_zero()
    bend_between(drape.normal(first.panel), drape.normal(second.panel), axis).to_degrees()
  })
}

fn widest_gap(shell: Shell, drape: Drape) -> F64 {
  points = drape.stiff_points(shell)
  var widest = 0.0
  for seam in shell.seams {
    widest = max(widest, (points[seam.first] - points[shell.edges[seam.second].next]).length())
  }

  widest
}

test "a new panel lies along its edge, bent a little away from the outside" {
  shell = samples.fan_of([each(Shape.all), each(Shape.all)])
  drape = grown(shell, [])
  expect widest_gap(shell, drape) < 0.000001
  expect bends(shell, drape)[0].is_near(11.46, 0.01)
}

test "three squares fold into the corner of a box, and three hexagons stay flat" {
  (shape, degrees) = each((Shape.square, 90.0), (Shape.pentagon, 63.4), (Shape.hexagon, 0.0))
  open = samples.fan_of([shape, shape, shape])
  shell = moves.apply(open, :pinch(open.edges.size - 1))
  var drape = grown(shell, grown(open, []).poses)
  drape.settle(shell, 5.0)
  expect drape.is_still()
  for bend in bends(shell, drape) { expect bend.is_near(degrees, 5.0) }
}

test "every pattern curls up with no dent, however quickly it's sewn" {
  set_time_limit(120s)
  pattern = each(Pattern.all)
  pause = each(0.1, 1.0)
  finished = pattern.finished()
  var shell = Shell(leather.usual_scrap(pattern.corner()[0]))
  var drape = grown(shell, [])
  while patterns.next_move(shell, patterns.marks(shell, finished) else Map()) is some(move) {
    shell = moves.apply(shell, move)
    drape = grown(shell, drape.poses)
    drape.settle(shell, pause)
  }

  drape.settle(shell, 5.0)
  expect widest_gap(shell, drape) < 0.03
  expect bends(shell, drape).all(bend => bend > 15.0)
}

test "a wrapped pattern is closed, with no dent" {
  shell = each(Pattern.all).finished()
  expect widest_gap(shell, wrapped(shell)) < 0.03
  expect bends(shell, wrapped(shell)).all(bend => bend > 15.0)
}
