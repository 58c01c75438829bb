import ./census
import ./samples

// The corners, seams and panels of each solid, from a geometry book.
table textbook(pattern: Pattern) -> (Int, Int, Int) {
  :samosa   => (4, 6, 4)
  :dice     => (8, 12, 6)
  :diamond  => (6, 12, 8)
  :dozen    => (20, 30, 12)
  :lantern  => (24, 36, 14)
  :gem      => (12, 30, 20)
  :quilt    => (24, 48, 26)
  :star     => (30, 60, 32)
  :football => (60, 90, 32)
  :carnival => (60, 120, 62)
}

test "every pattern makes the ball that it should, with 720 degrees missing" {
  for pattern in Pattern.all {
    ball = pattern.finished()
    counts = census.of(ball)
    expect (Int(counts.corners), Int(counts.seams), Int(counts.panels)) == textbook(pattern)
    expect census.is_ball(ball)
    expect corners.all(ball).sum(corner => corner.missing) == 720
  }
}

test "the marks tell a new panel from a seam" {
  found = marks(samples.fan_of([:square, :square, :square]), Pattern.dice.finished())
    else panic("no marks")
  expect found.get(0) == Mark.seam(11) and found.get(11) == Mark.seam(0)
  expect found.values().count(mark => mark == :panel(:square)) == 6
}

test "a shell that has left the pattern has no marks" {
  expect marks(samples.fan_of([:pentagon, :pentagon]), Pattern.football.finished()) is none
  expect marks(samples.open_tube(3), Pattern.dice.finished()) is none
  expect marks(samples.strip(5), Pattern.dice.finished()) is none
}

test "following the marks in any order finishes the ball" (pattern: Pattern, picks: List<u8>) {
  set_time_limit(120s)
  finished = pattern.finished()
  var shell = Shell(leather.usual_scrap(pattern.corner()[0]))
  for pick in picks {
    found = marks(shell, finished) else panic("a mark led off the pattern")
    if found.is_empty() { break }
    edge = found.keys()[pick % found.size]
    if found.get(edge) is some(:panel(shape)) {
      shell = moves.apply(shell, :add(edge, leather.usual_scrap(shape)))
    }
  }

  while not census.is_ball(shell) {
    found = marks(shell, finished) else panic("a mark led off the pattern")
    shell = moves.apply(shell, next_move(shell, found) else panic("there's no next move"))
  }

  expect census.of(shell) == census.of(finished)
}
