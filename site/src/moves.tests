import ./census
import ./samples { fan_of }

test "a gap under 60 degrees is sewn shut at once, and one of 60 is left open" {
  cramped = apply(fan_of([:pentagon, :hexagon]), :add(10, Scrap { shape: :hexagon }))
  expect corners.closed(cramped).map(corner => corner.missing) == [12]

  roomy = apply(fan_of([:square, :square]), :add(7, Scrap { shape: :hexagon }))
  expect corners.closed(roomy).is_empty()
  expect corners.closed(apply(roomy, :pinch(13))).map(corner => corner.missing) == [60]
}

test "a panel that fills an opening is sewn all round" {
  cup = apply(samples.tube(4), :add(1, Scrap { shape: :square }))
  expect census.of(cup).open_edges == 4
  expect census.is_ball(apply(cup, :add(3, Scrap { shape: :square })))
}

test "a second panel isn't sewn flat against the first" {
  expect apply(fan_of([:square]), :add(0, Scrap { shape: :square })).seams.size == 1
}

test "the last slit closes by itself" {
  var net = fan_of([:triangle])
  for edge in 0..3 { net = apply(net, :add(edge, Scrap { shape: :triangle })) }
  expect census.of(apply(apply(net, :pinch(5)), :pinch(8))).open_edges == 0
}

test "a stitch is refused if it leaves a gap that can be neither filled nor closed" {
  // Closing corner 0 would bring together two corners that have two hexagons each.
  var shell = fan_of([:hexagon, :hexagon, :hexagon])
  shell.attach(1, Scrap { shape: :hexagon })
  expect apply(shell, :add(16, Scrap { shape: :hexagon })) fails Refusal.overlap(120)
}

type Try = add(u8, Shape) | pinch(u8) | sew(u8, u8) | unpick(u8)

fn move_for(shell: Shell, attempt: Try) -> Move? {
  open = corners.open_edges(shell)
  if open.is_empty() { return none }
  match attempt {
    :add(n, shape) => Move.add(open[n % open.size], Scrap { shape })
    :unpick(n) => Move.unpick(n % shell.panels.size)
    :pinch(n) => Move.pinch(open[n % open.size])
    :sew(a, b) => Move.sew(samples.start(open[a % open.size]), samples.finish(open[b % open.size]))
  }
}

// The missing angles, worked out from the panels and the seams alone.
fn slow_missing_angles(shell: Shell) -> List<Int> {
  var angles = List<Int>(), following = List<Int>()
  for panel in shell.panels {
    (first, sides) = (angles.size, panel.shape.sides)
    for side in 0..sides {
      angles.push(180 - 360 / sides)
      following.push(first + (side + 1) % sides)
    }
  }

  var groups = List.filled_by(angles.size, i => Int(i))
  for seam in shell.seams {
    for pair in [(seam.first, seam.second), (seam.second, seam.first)] {
      (kept, lost) = (groups[pair.0], groups[following[pair.1]])
      groups = groups.map(group => if group == lost { kept } else { group })
    }
  }

  var missing = Map<Int, Int>()
  for i, group in groups { missing.get_or_insert(group, 360) -= angles[i] }
  missing.values().sorted()
}

test "after any moves, the corners are the ones that the seams make" (
  first: Shape,
  tries: List<Try>,
) {
  var shell = Shell(Scrap { shape: first })
  for attempt in tries {
    move = move_for(shell, attempt) else break
    shell = try_apply(shell, move) else continue

    expected = slow_missing_angles(shell)
    counts = census.of(shell)
    expect corners.all(shell).map(corner => corner.missing).sorted() == expected
    expect counts.corners == expected.size
    expect corners.on_rim(shell).all(corner => corner.missing >= 60)
    expect corners.closed(shell).all(corner => corner.edges.size >= 3)
    if counts.open_edges == 0 { expect expected.sum() == 360 * counts.euler_number() }
  }
}
