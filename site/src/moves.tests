import ./census
import ./model
import ./samples { Start, Try, fan_of }

test "a gap under 60 degrees is sewn shut at once, and one of 60 is left open" {
  cramped = apply(fan_of([:pentagon, :hexagon]), :add(10, Scrap { shape: :hexagon }))
  expect corners.closed(cramped).map(corner => corner.missing) == [12]

  roomy = apply(fan_of([:square, :square]), :add(7, Scrap { shape: :hexagon }))
  expect corners.closed(roomy).is_empty()
  expect corners.closed(apply(roomy, :pinch(13))).map(corner => corner.missing) == [60]
}

test "a panel that fills an opening is sewn all round" {
  cup = apply(samples.open_tube(4), :add(1, Scrap { shape: :square }))
  expect census.of(cup).open_edges == 4
  expect census.is_ball(apply(cup, :add(3, Scrap { shape: :square })))
}

test "a second panel isn't sewn flat against the first" {
  expect apply(fan_of([:square]), :add(0, Scrap { shape: :square })).seams.size == 1
}

test "the last slit closes by itself" {
  var net = fan_of([:triangle])
  for edge in 0..3 { net = apply(net, :add(edge, Scrap { shape: :triangle })) }
  expect census.of(apply(apply(net, :pinch(5)), :pinch(8))).open_edges == 0
}

test "a stitch is refused if it leaves a gap that can be neither filled nor closed" {
  // Closing corner 0 would bring together two corners that have two hexagons each.
  var shell = fan_of([:hexagon, :hexagon, :hexagon])
  shell.attach(1, Scrap { shape: :hexagon })
  expect apply(shell, :add(16, Scrap { shape: :hexagon })) fails Refusal.overlap(120)
}

// Makes the move, which has to be refused just when the model refuses it, and for one of its
// reasons.
fn apply_beside_model(shell: Shell, move: Move) -> Shell {
  first_edges: List<Size> = if move is :unpick(panel) { unpicking.hinges(shell, panel) } else { [] }
  verdict = model.of(shell).after(move, first_edges)
  sewn = apply(shell, move) catch refusal {
    expect verdict is :refused(reasons) and reasons.has(refusal)
    fail refusal
  }

  expect verdict == :allowed(model.of(sewn))
  expect_corners_of_model(sewn)
  sewn
}

fn expect_corners_of_model(shell: Shell) {
  plain = model.of(shell)
  expected = plain.corners().map(edges => (edges, plain.missing_at(edges)))
  found =
    corners.all(shell).map(corner => (corner.edges.map(it => Int(it)).sorted(), corner.missing))
  expect found.sorted() == expected.sorted()

  counts = census.of(shell)
  expect counts.corners == expected.size
  expect corners.on_rim(shell).all(corner => corner.missing >= 60)
  expect corners.closed(shell).all(corner => corner.edges.size >= 3)
  if counts.open_edges == 0 {
    expect expected.sum(it => it.1) == 360 * counts.euler_number()
  }
}

test "any moves are allowed or refused as in a plain model, and make the same corners" (
  start: Start,
  tries: List<Try>,
) {
  set_time_limit(120s)
  var shell = start.shell()
  for attempt in tries {
    shell = apply_beside_model(shell, attempt.on(shell)) catch _ { continue }
  }
}

test "long runs of moves agree with the model, and meet each refusal and cut balls open" {
  set_time_limit(120s)
  var refusals = Set<Refusal>(), balls_cut = 0, needle_seams = 0
  starts = samples.every_start()
  for seed in 0..3 * starts.size {
    var shell = starts[seed % starts.size].shell()
    for attempt in samples.random_tries(seed, 150) {
      move = attempt.on(shell)
      was_ball = census.is_ball(shell)
      shell = apply_beside_model(shell, move) catch refusal {
        _ = refusals.add(refusal)
        continue
      }

      if was_ball and move is :unpick(_) { balls_cut += 1 }
      if move is :sew(_, _) { needle_seams += 1 }
    }
  }

  expect balls_cut >= 20 and needle_seams >= 20
  for refusal in [
    Refusal.not_open,
    :twist,
    :sewn_to_itself,
    :folded_flat,
    :overlap(60),
    :falls_apart,
    :last_panel,
  ] {
    expect refusals.has(refusal)
  }
}

fn every_move(shell: Shell) -> List<Move> {
  var all = List.filled_by(shell.panels.size, panel => Move.unpick(panel))
  rim = corners.open_edges(shell)
  for edge in rim {
    all.push(:pinch(edge))
    all.extend(Shape.all.map(shape => Move.add(edge, Scrap { shape })))
    all.extend(rim.map(other => Move.sew(samples.start(edge), samples.finish(other))))
  }

  all
}

test "every move on a small shell agrees with the model" {
  set_time_limit(120s)
  seed = each(0..40)
  var shell = samples.fan_of([Shape.all[seed % 4]])
  for attempt in samples.random_tries(seed, seed) {
    shell = try_apply(shell, attempt.on(shell)) else shell
  }

  for move in every_move(shell) {
    _ = apply_beside_model(shell, move) catch _ { continue }
  }
}

test "the last scrap in the bag can be used, and cutting a panel out gives one back" {
  scrap = Scrap { shape: :triangle }
  full = apply_beside_model(samples.strip(119), :add(0, scrap))
  expect apply_beside_model(full, :add(1, scrap)) fails Refusal.no_scraps
  cut = apply_beside_model(full, :unpick(119))
  expect apply_beside_model(cut, :add(1, scrap)).panels.size == 120
}
