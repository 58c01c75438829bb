import ./patterns { Pattern }
import ./rescue
import ./samples { followed }
import ./work { Work }

fn for_shell(shell: Shell, take hung: Drape) -> Alteration? {
  alteration(census.as_ball(shell) else panic("it isn't a ball"), hung)
}

test "a bump of five triangles is swapped for the pentagon, and no more is cut than that" {
  set_time_limit(120s)
  (pattern, before, after) = each((Pattern.football, 88, 99), (Pattern.dozen, 87, 95))
  shell = samples.with_bump(pattern)
  found = for_shell(shell, drape.wrapped(shell)) else panic("he finds nothing")
  expect (found.before, found.after, found.cuts(), found.moves.size) == (before, after, 5, 6)
  expect census.of(followed(shell, found.moves)) == census.of(pattern.finished())
}

test "a football can't be bettered" {
  shell = Pattern.football.finished()
  expect for_shell(shell, drape.wrapped(shell)) is none
}

test "he offers the roundest that gains two points within a third, with fewest cuts on a tie" {
  shell = Pattern.dice.finished()
  ball = census.as_ball(shell) else panic("it isn't a ball")
  poses = drape.wrapped(shell).poses
  choices: List<(Size, Int)> = [(3, 60), (2, 83), (1, 84), (1, 83), (2, 83)]
  found = choices.map(((cuts, before)) => Measured {
    ball,
    alteration: Alteration { moves: List.filled(cuts, Move.unpick(0)), before, after: 85, poses },
  })

  expect best_of(found, 8) == found[3].alteration
  expect best_of(found[..3], 9) == found[1].alteration
  expect best_of([found[0], found[2]], 8) is none
}

test "an altered ball pumps as he promised, whenever it's pumped, even if it's large and knotted" {
  set_time_limit(480s)
  start = each(
    samples.strip(9),
    samples.strip(40),
    samples.sheet(:square, 50),
    samples.tangle(22, 1),
    samples.sheet(:hexagon, 120),
  )
  shell = followed(start, rescue.moves_for(start, none) else panic("there's no plan"))
  hung = drape.wrapped(shell)
  found = for_shell(shell, hung) else panic("he finds nothing")
  altered = followed(shell, found.moves)
  var work = Work {
    shell: altered,
    poses: geometry.moved_onto(found.poses, hung.poses),
    pattern: none,
  }

  for seconds in [0.0, 1.0, 5.0] {
    var left = work.hung()
    left.settle(altered, seconds)
    pumped = samples.pumped_from(altered, left)
    expect (inflation.roundness(pumped.nodes) - found.after).abs() <= 1
    work.poses = pumped.poses
  }
}

// README.md quotes these figures.
test "up to five alterations each bring 40 random balls to a median roundness of 72% or more" {
  set_time_limit(1200s)
  var firsts = List<Int>(), lasts = List<Int>(), seed = 0
  while lasts.size < 40 {
    var shell = followed(samples.strip(1), samples.closed_doodle(seed, 8 + seed % 16))
    seed += 1
    if not (10 <= shell.panels.size <= 25) { continue }

    var hung = drape.wrapped(shell)
    firsts.push(inflation.roundness(samples.pumped_from(shell, hung).nodes))
    for _ in 0..5 {
      found = for_shell(shell, hung) else break
      expect 3 * found.cuts() <= shell.panels.size
      shell = followed(shell, found.moves)
      hung = Drape(shell, found.poses)
      expect inflation.roundness(samples.pumped_from(shell, hung).nodes) == found.after
    }

    lasts.push(inflation.roundness(samples.pumped_from(shell, hung).nodes))
  }

  (firsts, lasts) = (firsts.sorted(), lasts.sorted())
  expect lasts[19] >= 72
  expect (firsts[19], firsts[20]) == (55, 57) and lasts[19] >= 85 and lasts[0] >= 76
}
