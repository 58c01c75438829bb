import ./leather
import ./patterns { Pattern }
import ./samples { finish, start }

test "the needle warns before it joins two edges that the pattern sews to others" {
  // In a cube, the end of this strip meets its other end, and not the tip of the flap.
  var shell = samples.strip(4)
  shell.attach(1, leather.Scrap { shape: :square })
  marks = patterns.marks(shell, Pattern.dice.finished()) else panic("it's part of a cube")
  move = Move.sew(start(14), finish(18))
  expect patterns.marks(moves.apply(shell, move), Pattern.dice.finished()) is none
  expect for_straying(move, shell, marks) == " The pattern sews this edge to another."
}

fn every_stitch(shell: Shell) -> List<Move> {
  rim = corners.open_edges(shell)
  rim.flat_map(edge => {
    moves.choices_at(edge) + rim.map(other => Move.sew(start(edge), finish(other)))
  })
}

test "any stitch that would leave the pattern is warned of, and the marked ones aren't" {
  set_time_limit(120s)
  pattern = each(Pattern.samosa, Pattern.dice, Pattern.diamond, Pattern.dozen)
  finished = pattern.finished()
  var shell = samples.fan_of([pattern.corner()[0]])
  for marked in samples.net_first(pattern, shell, each(0..3)) {
    marks = patterns.marks(shell, finished) else panic("a mark led off the pattern")
    for move in every_stitch(shell) {
      sewn = moves.try_apply(shell, move) else continue
      expect for_straying(move, shell, marks).is_empty()
        == (patterns.marks(sewn, finished) is not none)
    }

    expect for_straying(marked, shell, marks) == ""
    shell = moves.apply(shell, marked)
  }
}
